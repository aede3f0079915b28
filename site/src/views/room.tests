const label = Patch { x: 500, y: 300, half_width: 100, half_height: 20 }

test "words stay put if they can, and otherwise go the shortest way round" {
  expect find_room(label, [Patch.around(500, 340, 20)]) == label
  expect find_room(label, [Patch.around(500, 330, 20)]) == Patch { ..label, y: 290 }
  expect find_room(label, [Patch.around(615, 300, 20)]) == Patch { ..label, x: 495 }
}

test "words stay on the chart, even if there's no room for them" (x: i16, y: i16) {
  place = find_room(Patch { ..label, x, y }, [Patch.around(550, 310, each(10, 900))])
  expect 70 <= place.x <= 1030 and -10 <= place.y <= 630
}

test "words keep clear of whatever is crowded into their corner" (spots: List<(u8, u8)>) {
  taken = spots.map(((x, y)) => Patch.around(x, y, 40))
  place = find_room(Patch { ..label, x: 100, y: 100 }, taken)
  for (x, y) in spots {
    expect (place.x - x).abs() >= 140 or (place.y - y).abs() >= 60
  }
}
