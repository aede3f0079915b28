import ./outcome { Outcome }
import ./plan { is_lawful, starting_plan }
import ./verdict { are_all_content }

test "each harbor starts out lawful, and with something to put right" {
  harbor = harbors[each(0..harbors.size)]
  expect is_lawful(harbor, starting_plan(harbor))
  expect not are_all_content(Outcome.of(harbor, starting_plan(harbor)).journeys)
}

test "the pilot's plan solves each harbor" {
  harbor = harbors[each(0..harbors.size)]
  expect is_lawful(harbor, harbor.pilots_plan)
  expect are_all_content(Outcome.of(harbor, harbor.pilots_plan).journeys)
}

test "no two harbors share an id, and no two neighbors a name" {
  expect Set.of(harbors.map(harbor => harbor.id)).size == harbors.size
  residents = harbors[each(0..harbors.size)].residents
  expect Set.of(residents.map(resident => resident.name)).size == residents.size
}
