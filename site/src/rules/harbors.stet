// The harbors to be planned, from the easiest to the hardest.
import ./drift { Chain, Mooring, Radius }
import ./harbor { District, Harbor, Kind, Reserve }
import ./resident { Errand, Purpose, Resident }
import ./tide { Tide }

pub const harbors: List<Harbor> = [
  herring_sound(), the_gut(), eelgrass_bay(), two_parishes(), grand_roads(),
]

fn herring_sound() -> Harbor {
  (row, office, school, mill) = (0, 1, 2, 3)
  desk = errand(:work, office, due: 9, hours: 8)
  lessons = errand(:school, school, due: 9, hours: 6)
  shift = errand(:work, mill, due: 10, hours: 7)

  Harbor {
    id: "herring-sound",
    name: "Herring Sound",
    brief: "Everyone lives on Kipper Row, and the morning tide gets them all where they're "
      + "going. But Ada and Bram can't get back from the office. A longer chain sweeps a "
      + "wider circle.",
    tide: Tide { first_bearing: 20 },
    districts: [
      district("Kipper Row", :cottages, 58, at(520, 310, 200)),
      district("Tally House", :office, 52, at(750, 290, 100)),
      district("Sprat School", :school, 48, at(580, 130, 50)),
      district("Rope Works", :works, 52, at(760, 470, 20)),
    ],
    residents: [
      person("Ada", "clerk", row, [desk]),
      person("Bram", "auditor", row, [desk]),
      person("Cleo", "pupil", row, [lessons]),
      person("Dov", "pupil", row, [lessons]),
      person("Edda", "ropemaker", row, [shift]),
      person("Finn", "splicer", row, [shift]),
    ],
    pilots_plan: [at(520, 310, 270), at(750, 290, 100), at(580, 130, 50), at(760, 470, 20)],
  }
}

fn the_gut() -> Harbor {
  (terrace, cannery, school) = (0, 1, 2)
  shift = errand(:work, cannery, due: 11, hours: 5)
  lessons = errand(:school, school, due: 9, hours: 6)

  Harbor {
    id: "the-gut",
    name: "The Gut",
    brief: "Limpet Terrace and the Cannery are moored for good, and will never meet. But "
      + "people will ride any raft that's going their way. The school carries them out, but "
      + "it's gone again before their shift is over.",
    tide: Tide { first_bearing: 250 },
    districts: [
      fixed("Limpet Terrace", :terraces, 58, at(320, 310, 20)),
      fixed("Cannery", :works, 56, at(780, 310, 20)),
      district("Minnow School", :school, 48, at(550, 400, 190)),
      district("Old Tub", :ferry, 40, at(900, 130, 60)),
    ],
    residents: [
      person("Gus", "gutter", terrace, [shift]),
      person("Hana", "packer", terrace, [shift]),
      person("Ivo", "tinsmith", terrace, [shift]),
      person("Juno", "forewoman", terrace, [shift]),
      person("Kit", "pupil", terrace, [lessons]),
      person("Lena", "pupil", terrace, [lessons]),
    ],
    pilots_plan: [at(320, 310, 20), at(780, 310, 20), at(590, 510, 250), at(570, 190, 260)],
  }
}

fn eelgrass_bay() -> Harbor {
  (close, customs, school, market) = (0, 1, 2, 3)
  desk = errand(:work, customs, due: 9, hours: 7)
  lessons = errand(:school, school, due: 9, hours: 6)
  stall = errand(:work, market, due: 10, hours: 8)
  shopping = errand(:market, market, due: 19, hours: 1)

  Harbor {
    id: "eelgrass-bay",
    name: "Eelgrass Bay",
    brief: "The tide turns the other way here, and no anchor may touch the eelgrass. The "
      + "customs officers want to reach the market by seven in the evening, on their way "
      + "home.",
    tide: Tide { first_bearing: 340, is_clockwise: false },
    districts: [
      district("Cockle Close", :cottages, 58, at(720, 170, 140)),
      fixed("Customs House", :office, 52, at(330, 300, 90)),
      district("Elver School", :school, 48, at(510, 130, 40)),
      district("Fish Market", :market, 52, at(560, 490, 60)),
      district("Dabchick", :ferry, 40, at(930, 250, 80)),
    ],
    reserves: [
      Reserve { name: "Eelgrass", x: 580, y: 310, radius: 100 },
      Reserve { name: "Oyster beds", x: 840, y: 470, radius: 80 },
    ],
    residents: [
      person("Milo", "inspector", close, [desk, shopping]),
      person("Nell", "tide waiter", close, [desk, shopping]),
      person("Otto", "weigher", close, [desk]),
      person("Pia", "fishmonger", close, [stall]),
      person("Quill", "eel smoker", close, [stall]),
      person("Rafi", "pupil", close, [lessons]),
      person("Suki", "pupil", close, [lessons]),
    ],
    pilots_plan: [
      at(610, 430, 290), at(330, 300, 90), at(600, 200, 100), at(430, 450, 200), at(930, 250, 20),
    ],
  }
}

fn two_parishes() -> Harbor {
  (upper, nether, bank, school, yard) = (0, 1, 2, 3, 4)
  desk = errand(:work, bank, due: 10, hours: 7)
  lessons = errand(:school, school, due: 10, hours: 5)
  shift = errand(:work, yard, due: 11, hours: 6)

  Harbor {
    id: "two-parishes",
    name: "Two Parishes",
    brief: "Two parishes share one school and one bank. A workplace can do the traveling just "
      + "as well as a home can, so think about who should get the long chains.",
    tide: Tide { first_bearing: 100 },
    districts: [
      district("Upper Wrack", :terraces, 56, at(330, 170, 170)),
      district("Nether Wrack", :cottages, 56, at(760, 190, 170)),
      district("Sand Bank", :office, 50, at(340, 420, 30)),
      district("Parr School", :school, 48, at(780, 440, 30)),
      district("Boatyard", :works, 52, at(560, 480, 60)),
      district("Puffin", :ferry, 40, at(550, 110, 60)),
    ],
    reserves: [Reserve { name: "Wreck", x: 550, y: 290, radius: 70 }],
    residents: [
      person("Tam", "teller", upper, [desk]),
      person("Una", "caulker", upper, [shift]),
      person("Vik", "pupil", upper, [lessons]),
      person("Wren", "pupil", upper, [lessons]),
      person("Xan", "banker", nether, [desk]),
      person("Yara", "notary", nether, [desk]),
      person("Zeb", "shipwright", nether, [shift]),
      person("Alba", "pupil", nether, [lessons]),
    ],
    pilots_plan: [
      at(280, 340, 210), at(690, 340, 100), at(400, 480, 20), at(470, 310, 160), at(580, 490, 20),
      at(200, 70, 20),
    ],
  }
}

fn grand_roads() -> Harbor {
  (crescent, mews, admiralty, foundry, academy, market, tavern) = (0, 1, 2, 3, 4, 5, 6)
  desk = errand(:work, admiralty, due: 10, hours: 6)
  shift = errand(:work, foundry, due: 10, hours: 6)
  lessons = errand(:school, academy, due: 10, hours: 5)
  stall = errand(:work, market, due: 11, hours: 6)
  shopping = errand(:market, market, due: 20, hours: 1)
  pint = errand(:tavern, tavern, due: 21, hours: 1)

  Harbor {
    id: "grand-roads",
    name: "Grand Roads",
    brief: "Here is the whole drifting city: eight rafts, twelve people, and some who won't go "
      + "home until they've looked in at the Bilge Rat.",
    tide: Tide { first_bearing: 270 },
    districts: [
      district("Gull Crescent", :terraces, 56, at(270, 400, 180)),
      district("Mussel Mews", :cottages, 56, at(760, 400, 180)),
      district("Admiralty", :office, 52, at(260, 150, 30)),
      district("Foundry", :works, 52, at(780, 150, 30)),
      district("Academy", :school, 48, at(520, 200, 60)),
      district("Salt Market", :market, 50, at(520, 420, 60)),
      district("Bilge Rat", :tavern, 46, at(970, 300, 40)),
      district("Cormorant", :ferry, 40, at(110, 510, 40)),
    ],
    residents: [
      person("Bea", "admiral", crescent, [desk, pint]),
      person("Cato", "chartmaker", crescent, [desk]),
      person("Dara", "molder", crescent, [shift]),
      person("Emil", "salter", crescent, [stall]),
      person("Faye", "pupil", crescent, [lessons]),
      person("Gil", "pupil", crescent, [lessons]),
      person("Hugo", "chainsmith", mews, [shift, pint]),
      person("Ines", "anchorsmith", mews, [shift]),
      person("Jory", "signaler", mews, [desk, shopping]),
      person("Kaia", "pupil", mews, [lessons]),
      person("Lars", "pensioner", mews, [shopping, pint]),
      person("Mina", "grocer", mews, [stall]),
    ],
    pilots_plan: [
      at(280, 350, 210), at(510, 300, 90), at(120, 260, 200), at(660, 180, 20), at(360, 170, 40),
      at(450, 480, 250), at(720, 350, 210), at(130, 500, 20),
    ],
  }
}

fn at(x: Int, y: Int, chain: Chain) -> Mooring { Mooring { x, y, chain } }

fn district(name: Str, kind: Kind, radius: Radius, start: Mooring) -> District {
  District { name, kind, radius, start }
}

fn fixed(name: Str, kind: Kind, radius: Radius, start: Mooring) -> District {
  District { name, kind, radius, start, is_fixed: true }
}

fn errand(purpose: Purpose, raft: Size, due: Size = 9, hours: Size = 8) -> Errand {
  Errand { purpose, raft, due_hour: due, hours }
}

fn person(name: Str, trade: Str, home: Size, errands: [Errand]) -> Resident {
  Resident { name, trade, home, errands }
}
