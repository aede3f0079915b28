// A plan as a piece of a link: the harbor's id, and then each mooring, as in the-gut_320.310.20_….
import ./drift { Chain, Mooring }
import ./harbor { Harbor }
import ./plan { Plan, is_lawful }

pub fn write(harbor: Harbor, plan: [Mooring]) -> Text {
  harbor.id + plan.map(mooring => "_{mooring.x}.{mooring.y}.{mooring.chain}").join("")
}

// Returns the harbor's index and the plan.
pub fn parse(harbors: [Harbor], text: Str) -> (Size, Plan)? {
  claim if result is some((index, plan)) {
    index < harbors.size and is_lawful(harbors[index], plan)
  }

  (id, some(moorings)) = text.cut('_') else return none
  index = try harbors.find_where(harbor => harbor.id == id)
  var plan = List<Mooring>()
  for part in moorings.split('_') { plan.push(try parse_mooring(part)) }

  if is_lawful(harbors[index], plan) { (index, plan) } else { none }
}

fn parse_mooring(text: Str) -> Mooring? {
  [x, y, chain] = text.split('.').list() else return none
  Mooring { x: try x.to_int(), y: try y.to_int(), chain: try Chain.of(try chain.to_int()) }
}
