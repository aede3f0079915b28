// A plan as a piece of a link: the harbor's id, and then each mooring, as in the-gut_320.310.20_….
import ./drift { Chain, Mooring }
import ./harbors { harbors }
import ./lawful_plan { LawfulPlan }

pub fn write(plan: LawfulPlan) -> Text {
  plan.harbor().id + plan.moorings.map(it => "_{it.x}.{it.y}.{it.chain}").join("")
}

pub fn parse(text: Str) -> LawfulPlan? {
  (id, some(rest)) = text.cut('_') else return none
  index = try harbors.find_where(harbor => harbor.id == id)
  var moorings = List<Mooring>()
  for part in rest.split('_') { moorings.push(try parse_mooring(part)) }

  LawfulPlan.of(index, moorings)
}

fn parse_mooring(text: Str) -> Mooring? {
  [x, y, chain] = text.split('.').list() else return none
  Mooring { x: try x.to_int(), y: try y.to_int(), chain: try Chain.of(try chain.to_int()) }
}
