// The steps that show that a link reads back.
part of link

// The build works this out.
const harbors_suit_links: Bool = harbors.size.all_below(index => {
  (id, districts) = (harbors[index].id, harbors[index].districts)
  not id.has('_') and not districts.is_empty() and harbors.find_where(it => it.id == id) == index
})

proof fn the_id_finds_its_harbor(index: Size) {
  require index < harbors.size
  claim not harbors[index].id.has('_') and harbors[index].districts.size > 0
  claim harbors.find_where(it => it.id == harbors[index].id) == index

  prove harbors_suit_links
}

spec fn has_three_numbers(mooring: Mooring) -> Bool {
  spelling(mooring).parts('.')
    == [signed_decimal(mooring.x), signed_decimal(mooring.y), signed_decimal(mooring.chain)]
}
