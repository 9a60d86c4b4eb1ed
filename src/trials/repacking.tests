// Goods are repacked in the lab, and taken to the annex for a pest to be found in them. So a room
// seldom accounts for what's exposed, as it mostly does in workdays.tests.
import keys { KeyChecks }
import random
import server/scenarios
import ../model { Model, Step }
import ../scene { with_depot }
import ./trial { Trial, pick }

with scenarios
with Keys, KeyChecks = scene.test_keys()

fn repacking_steps(edit rng: random.Rng, world: Model) -> List<Step> {
  buckets = world.which(thing => thing.is_bucket)
  lots = world.which(thing => thing.quantity > 0)
  if buckets.size < 4 { return [:add_bucket(:lab)] }
  if lots.size < 5 { return [:receive(:lab, :rice)] }

  (bucket, lot) = (pick(edit rng, buckets), pick(edit rng, lots))
  any = pick(edit rng, [bucket, lot])
  take_out: List<Step> = if world.things[lot].inside is none { [] } else { [:unpack(lot)] }
  other = pick(edit rng, lots)
  steps: List<Step> = match rng.below(22) {
    0..=3 => [:pack(lot, bucket)]
    4..=5 => []
    6..=7 if lots.size < 8 => [:split(lot)]
    6..=7 => [:discard(lot)]
    8..=12 => [:inspect(any)]
    13..=15 => [:unpack(other), :merge(lot, other)]
    16..=17 if lots.size < 8 => [:split(lot)]
    else => [
      :move(any, :annex),
      :find_pest_in(any),
      :treat(any),
      :move(any, :lab),
      :find_clear(:annex),
    ]
  }

  take_out + steps
}

test "a pest in goods exposes what the model says, however they were split, merged and repacked" {
  set_time_limit(5m)
  seed = each(1..=4)
  with_depot(depot => {
    var rng = random.new(seed), trial = Trial(depot)
    for _ in 0..200 { trial.attempt_all(repacking_steps(edit rng, trial.model)) }
  })
}
