// Long random days of work, with every kind of step.
import keys { KeyChecks }
import random
import server/scenarios
import ../model { Item, Line, Model, Place, Step }
import ../scene { with_depot }
import ./trial { Trial, pick }

with scenarios
with Keys, KeyChecks = scene.test_keys()

// The weights keep things moving through inspection, so that a pest has clearances to cancel.
fn random_step(edit rng: random.Rng, world: Model) -> Step {
  buckets = world.which(thing => thing.is_bucket and thing.place != :island)
  lots = world.which(thing => thing.quantity > 0 and thing.place != :island)
  aboard = world.which(thing => thing.is_bucket and thing.place == :boat)
  landed = world.which(thing => thing.place == :island)
  upcoming = List.filled_by(world.sailings.size, n => n).filter(n => world.is_upcoming(n))
  (room, item) = (pick(edit rng, model.rooms), pick(edit rng, Item.all))
  day = pick(edit rng, [1, 10, 20])  // So few that sailings often tie. The first is overdue.

  // Replace what has sailed or been thrown away.
  if upcoming.size < 2 { return :plan(day) }
  if buckets.size < 3 { return :add_bucket(room) }
  if lots.size < 4 { return :receive(room, item) }

  (bucket, lot) = (pick(edit rng, buckets), pick(edit rng, lots))
  any = if rng.below(8) == 0 and not landed.is_empty() {
    pick(edit rng, landed)
  } else {
    pick(edit rng, [bucket, lot])
  }

  sailing = if rng.below(8) == 0 {
    rng.below(world.sailings.size)
  } else {
    pick(edit rng, upcoming)
  }

  goods = world.things.first_where(thing => thing.inside == bucket)
  line = Line { quantity: 1 + rng.below(10), is_essential: rng.below(3) > 0 }
  match rng.below(152) {
    0..=21 => :move(any, room)
    22..=33 => :seal(bucket)
    34..=43 => :open(bucket)
    44..=58 => :pack(lot, bucket)
    59..=66 => :unpack(lot)
    67..=68 if lots.size < 6 => :split(lot)
    67..=82 => :inspect(any)
    83..=86 => :board(bucket, goods?.sailing else sailing)
    87..=91 => :unload(aboard.first() else bucket, room)
    92 if not aboard.is_empty() => :find_pest_in(aboard[0])
    92..=95 => :find_clear(room)
    96..=97 => :discard(lot)
    98..=101 => :find_pest_in(any)
    102..=106 => :find_pest(room)
    107..=116 => :allocate(lot, sailing)
    117 => :allocate(lot, none)
    118 if world.sailings[sailing].lines[Int(item)].quantity > 0 => :order(sailing, item, Line {})
    118..=125 => :order(sailing, item, line)
    126..=127 => :reschedule(sailing, day)
    128..=129 => :find_boat_pest(sailing)
    130..=133 => :find_boat_clear(world.things[aboard.first() else bucket].sailing else sailing)
    134..=136 => :sight(room)
    137 => :sight_on_boat(sailing)
    138..=141 => :treat(world.which(thing => thing.is_carrier).first() else any)
    142..=149 => {
      alike = lots.filter(i => i != lot and world.things[i].item == world.things[lot].item)
      :merge(lot, pick(edit rng, if alike.is_empty() or rng.below(8) == 0 { lots } else { alike }))
    }
    else => :depart(world.things[aboard.first() else bucket].sailing else sailing)
  }
}

// Chance alone seldom brings together what these steps need.
fn preparation(edit rng: random.Rng, step: Step, world: Model) -> List<Step> {
  (clean_room, store) = (pick(edit rng, [Place.lab, :annex]), pick(edit rng, [Place.shed, :barn]))
  match step {
    :inspect(i) => {
      var steps: List<Step> = [:move(i, clean_room)]
      if world.things[i].is_carrier and rng.below(4) > 0 { steps.insert(0, :treat(i)) }
      if world.things[i].is_bucket { steps.push(:open(i)) }
      steps
    }
    :board(bucket, sailing) => {
      goods = world.which(thing => thing.inside == bucket and thing.sailing != sailing)
      var steps = goods.map(lot => Step.allocate(lot, sailing))
      if world.things[bucket].is_carrier { steps.push(:treat(bucket)) }
      if rng.below(4) > 0 {
        steps.append([:move(bucket, clean_room), :open(bucket), :inspect(bucket)])
      }

      if (world.is_infested(sailing) or world.is_boat_suspect(sailing)) and rng.below(4) > 0 {
        steps.push(:find_boat_clear(sailing))
      }

      for room in [clean_room, store] {
        if world.is_suspect(room) and rng.below(4) > 0 { steps.push(:find_clear(room)) }
      }

      steps + [Step.seal(bucket), :move(bucket, store)]
    }
    :find_pest_in(i) if world.things[i].is_bucket and rng.below(2) == 0 => {
      board = Step.board(i, world.sailings.size - 1)
      preparation(edit rng, board, world) + [board, :unload(i, store)]
    }
    :sight(room) if rng.below(2) == 0 => {
      bucket = world.which(thing => thing.is_bucket and thing.is_ashore()).first() else return []
      board = Step.board(bucket, world.sailings.size - 1)
      preparation(edit rng, board, world) + [:move(bucket, room), board]
    }
    :find_clear(room) => world
      .which(thing => thing.is_carrier and thing.place == room and thing.inside is none)
      .map(i => Step.treat(i))
    :pack(lot, bucket) => {
      [:unpack(lot), :move(lot, clean_room), :move(bucket, clean_room), :open(bucket)]
    }
    :merge(lot, poured) => {
      steps: List<Step> = [:allocate(poured, world.things[lot].sailing)]
      steps + [lot, poured].flat_map(i => [Step.unpack(i), :move(i, clean_room)])
    }
    :depart(sailing) => {
      statuses = world.statuses()
      aboard = world.which(thing => thing.is_bucket and thing.place == :boat)
      unloads = aboard.filter(i => statuses[i] != :cleared).map(i => Step.unload(i, store))
      ashore = world.which(thing => thing.is_bucket and model.rooms.has(thing.place))
      board = Step.board(ashore.first() else return unloads, sailing)
      unloads + preparation(edit rng, board, world) + [board]
    }
    else => []
  }
}

test "the service agrees with a model that replays the whole history" {
  set_time_limit(10m)
  seed = each(1..=8)
  with_depot(depot => {
    var rng = random.new(seed), trial = Trial(depot)
    for count in 0..1500 {
      if count >= 550 and trial.missed(:workdays).is_empty() { break }
      step = random_step(edit rng, trial.model)
      if rng.below(4) > 0 { trial.attempt_all(preparation(edit rng, step, trial.model)) }
      trial.attempt(step)

      // Hindsight only matters in a room that isn't yet known to be infested.
      if trial.model.room_of_new_pest() is some(room) and rng.below(4) > 0 {
        // A carrier is either treated where it is, or taken to a store.
        if step is :find_pest_in(i) {
          trial.attempt(pick(edit rng, [Step.treat(i), :move(i, :shed)]))
        }

        trial.attempt(:find_clear(room))
      }
    }

    expect trial.missed(:workdays) == []
  })
}
