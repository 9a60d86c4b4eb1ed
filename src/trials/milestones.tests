// What a random run has to reach, so that a change to its weights can't quietly empty the test.
import ../model { Model, Status, Step }

pub type Run = workdays | voyages

// A trial notes the first three as it tries to let each boat go, and `of_step` finds the rest.
pub table Milestone         | run: Run {
  uncleared_aboard          | :workdays
  boat_closed               | :workdays
  cargo_held                | :workdays
  carrier_moved             | :workdays
  lots_merged               | :workdays
  pest_in_cargo             | :workdays
  boat_pest_found_ashore    | :workdays
  island_check              | :workdays
  essential_ahead_of_island | :workdays
  discard_room_infested     | :voyages
  discard_room_spared       | :voyages
  sailed_cargo_listed       | :voyages
  boat_suspect_by_stock     | :voyages
  boat_suspect_by_discards  | :voyages
}

// The model has just taken that step.
pub fn of_step(world: Model, step: Step, statuses: [Status]) -> List<Milestone> {
  var reached = List<Milestone>()
  if step is :find_pest_in(i) { reached.append(of_pest(world, found_in: i)) }
  if step is :move(i, _) and world.things[i].is_carrier { reached.push(:carrier_moved) }
  if step is :merge(_, _) { reached.push(:lots_merged) }
  if step is :inspect(i) and world.things[i].place == :island { reached.push(:island_check) }
  listed = world.reinspections(statuses).map(((_, priority)) => priority)
  if listed.has(:next_sailing_essential) and listed.has(:on_island) {
    reached.push(:essential_ahead_of_island)
  }

  reached
}

fn of_pest(world: Model, found_in: Int) -> List<Milestone> {
  var reached = List<Milestone>()
  has_room = world.room_of_new_pest() is not none
  if not world.boats_of_new_pest().is_empty() {
    reached.push(if has_room { :boat_pest_found_ashore } else { :pest_in_cargo })
  } else if has_exposed_unrelated_cargo(world, found_in) {
    reached.push(:sailed_cargo_listed)
  }

  if world.things[found_in].place == :bin {
    reached.push(if has_room { :discard_room_infested } else { :discard_room_spared })
  }

  links = world.newly_suspect_boats().flat_map(boat => world.links_to_boat(found_in, boat))
  if links.any(i => world.things[i].place != :bin) {
    reached.push(:boat_suspect_by_stock)
  } else if not links.is_empty() {
    reached.push(:boat_suspect_by_discards)
  }

  reached
}

// Whether the pest exposed something on the island that neither touched it nor shared its room.
fn has_exposed_unrelated_cargo(world: Model, found_in: Int) -> Bool {
  touched = world.reach_from_thing(found_in)
  world.newly_exposed().any(i => {
    shared_the_room = world.room_of_new_pest() is some(room) and world.reach_from_room(room)[i]
    world.things[i].place == :island and not touched[i] and not shared_the_room
  })
}
