// A plan as a piece of a link: the harbor's id, and then each mooring, as in the-gut_320.310.20_….
import ./drift { Chain, Mooring }
import ./harbors { harbors }
import ./lawful_plan { LawfulPlan }

part proofs/link

spec fn spelling(mooring: Mooring) -> [u8] { "{mooring.x}.{mooring.y}.{mooring.chain}".bytes }

// The text's pieces are the spellings of these moorings.
spec fn spells(text: [u8], moorings: [Mooring]) -> Bool {
  text.parts('_') == moorings.map(spelling)
}

// The text is this plan's link.
spec fn is_link_to(text: [u8], plan: LawfulPlan) -> Bool {
  text.cut('_').0 == plan.harbor().id.bytes
    and text.cut('_').1 is some(rest)
    and spells(rest, plan.moorings)
}

pub proof fn a_link_opens_as_the_same_plan(plan: LawfulPlan) { claim parse(write(plan)) == plan }

pub fn write(plan: LawfulPlan) -> Text {
  claim is_link_to(result, plan)

  proof the_id_finds_its_harbor(plan.harbor_index)
  "{plan.harbor().id}_{write_moorings(plan.moorings)}"
}

fn write_moorings(moorings: [Mooring]) -> Text {
  require moorings.size > 0
  claim spells(result, moorings)

  var text = write_mooring(moorings[0])
  for next in 1..moorings.size { text.add("_{write_mooring(moorings[next])}") }

  text
}

fn write_mooring(mooring: Mooring) -> Text {
  claim result.bytes == spelling(mooring) and result.bytes.parts('_') == [spelling(mooring)]

  "{mooring.x}.{mooring.y}.{mooring.chain}"
}

pub fn parse(text: Str) -> LawfulPlan? {
  claim every plan: LawfulPlan {
    if is_link_to(text, plan) { result == plan }
  }

  (id, some(rest)) = text.cut('_') else return none
  index = try harbors.find_where(harbor => harbor.id == id)
  LawfulPlan.of(index, try parse_moorings(rest))
}

fn parse_moorings(text: Str) -> List<Mooring>? {
  claim every wanted: List<Mooring> {
    if spells(text, wanted) { result == wanted }
  }

  var moorings = List<Mooring>()
  for at, piece in text.split('_').list() {
    invariant every wanted: List<Mooring> {
      if spells(text, wanted) { moorings == wanted[..at] }
    }

    moorings.push(try parse_mooring(piece))
  }

  moorings
}

fn parse_mooring(text: Str) -> Mooring? {
  claim every wanted: Mooring {
    if text.bytes == spelling(wanted) { result == wanted }
  }

  prove every it: Mooring { has_three_numbers(it) }

  [x, y, chain] = text.split('.').list() else return none
  Mooring { x: try x.to_int(), y: try y.to_int(), chain: try Chain.of(try chain.to_int()) }
}
