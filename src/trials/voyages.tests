// Each short voyage starts with a cleared sack in several parts, handles those a little, and ends
// with a pest in one of them. So the pest has clearances to cancel, and trails that no earlier one
// has cut short.
import keys { KeyChecks }
import random
import server/scenarios
import ../model { Model, Step }
import ../scene { with_depot }
import ./trial { Trial, pick }

with scenarios
with Keys, KeyChecks = scene.test_keys()

// What may happen on a voyage, in this order, and how often. The bucket starts with a part of the
// sack in it, and the bystander is another that starts empty.
table Handling        | percent: Int {
  repack              | 20
  board_bucket        | 80
  board_bystander     | 70
  depart              | 35
  throw_out_goods     | 50
  check_bucket        | 60
  merge               | 25
  scatter             | 80
  discard             | 60
  check_after_discard | 35
  sight               | 20
  check_room          | 25
  check_boat          | 20
}

// `first` is the first thing that these steps add.
fn voyage_start(first: Int) -> List<Step> {
  (sack, bucket, bystander) = (first, first + 1, first + 2)
  arrivals: List<Step> = [:receive(:lab, :rice), :add_bucket(:lab), :add_bucket(:lab)]
  checks = [sack, bucket, bystander].map(i => Step.inspect(i))
  arrivals + checks + [Step.split(sack), :split(sack), :pack(first + 3, bucket)]
}

// Leaves a bucket open in the lab, or a lot loose there, unless it has sailed.
fn fetch(i: Int, world: Model) -> List<Step> {
  thing = world.things[i]
  if thing.inside is some(bucket) { return fetch(bucket, world) + [Step.unpack(i)] }
  var steps = List<Step>()
  if thing.place != :lab {
    steps.push(if thing.place == :boat { :unload(i, :lab) } else { :move(i, :lab) })
  }

  if thing.is_sealed { steps.push(:open(i)) }
  steps
}

fn voyage_steps(edit rng: random.Rng, world: Model, first: Int, handling: Handling) -> List<Step> {
  (bucket, bystander, sailing) = (first + 1, first + 2, world.sailings.size - 1)
  lots = world.which(thing => thing.quantity > 0).filter(i => i >= first)
  if rng.below(100) >= handling.percent or lots.is_empty() { return [] }
  (lot, other, room) = (pick(edit rng, lots), pick(edit rng, lots), pick(edit rng, model.rooms))
  match handling {
    :repack => fetch(lot, world) + [Step.pack(lot, pick(edit rng, [bucket, bystander]))]
    :board_bucket | :board_bystander => {
      boarder = if handling == :board_bucket { bucket } else { bystander }
      world.which(thing => thing.inside == boarder).map(i => Step.allocate(i, sailing))
        + [Step.seal(boarder), :move(boarder, room), :board(boarder, sailing)]
    }
    :depart => [:depart(sailing), :plan(10)]
    :throw_out_goods => world
      .which(thing => thing.inside == bucket)
      .flat_map(i => fetch(i, world) + [Step.discard(i)])
    :check_bucket => fetch(bucket, world) + [Step.inspect(bucket)]
    :merge => [lot, other].flat_map(i => fetch(i, world) + [Step.allocate(i, none)])
      + [Step.merge(lot, other)]
    :scatter => lots.map(i => Step.move(i, pick(edit rng, model.rooms)))
    :discard => fetch(lot, world) + [Step.move(lot, room), :discard(lot)]
    :check_after_discard => world.things[first..]
      .filter_map(thing => thing.discarded_in)
      .map(place => Step.find_clear(place))
    :sight => [:sight(room)]
    :check_room => [:find_clear(room)]
    :check_boat => [:find_boat_clear(sailing)]
  }
}

// Any of the voyage's things that can take a report, but more often a lot.
fn pick_host(edit rng: random.Rng, world: Model, first: Int) -> Int {
  wants_bucket = rng.below(8) == 0
  hosts = world.which(thing => thing.is_bucket == wants_bucket and not thing.was_poured_away())
  host = pick(edit rng, hosts.filter(i => i >= first))
  world.things[host].inside else host
}

// Leaves every place clear, and the boat empty.
fn voyage_end(world: Model) -> List<Step> {
  aboard = world.which(thing => thing.is_bucket and thing.place == :boat)
  world.which(thing => thing.is_carrier and thing.inside is none).map(i => Step.treat(i))
    + aboard.map(i => Step.unload(i, :barn))
    + model.rooms.map(room => Step.find_clear(room))
    + [Step.find_boat_clear(world.sailings.size - 1)]
}

test "a pest in goods does what the model says, after they've boarded, sailed or been thrown out" {
  set_time_limit(10m)
  seed = each(2, 3, 4, 6)  // Not every seed reaches every milestone.
  with_depot(depot => {
    var rng = random.new(seed), trial = Trial(depot)
    trial.attempt(:plan(10))
    for _ in 0..25 {
      first = trial.model.things.size
      trial.attempt_all(voyage_start(first))
      for handling in Handling.all {
        trial.attempt_all(voyage_steps(edit rng, trial.model, first, handling))
      }

      found_in = pick_host(edit rng, trial.model, first)
      trial.attempt(:find_pest_in(found_in))
      trial.attempt_all(voyage_end(trial.model))
    }

    expect trial.missed(:voyages) == []
  })
}
