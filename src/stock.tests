import json
import keys { KeyChecks }
import random
import server/scenarios
import ./model { Model, Place, Status, Step }
import ./scene { Depot, just, warden, with_depot }

with scenarios
with Keys, KeyChecks = scene.test_keys()

// Long random days of work, on the service and on the model side by side.
type Trial {
  depot: Depot,
  annex: Int,
  sailing: Int,
  model: Model = Model(),
  things: List<scene.Thing> = [],
}

const requested = 10
const buckets = 3  // They're the first things.
const most_lots = 6

fn pick<T: Copy>(edit rng: random.Rng, choices: [T]) -> T { choices[rng.below(choices.size)] }

// The weights keep things moving through inspection, so that a pest has clearances to cancel.
fn random_step(edit rng: random.Rng, things: [model.Thing]) -> Step {
  lots = List.filled_by(things.size, i => i).filter(i => i >= buckets and things[i].place != :bin)
  (bucket, lot) = (rng.below(buckets), pick(edit rng, lots))
  any = pick(edit rng, [bucket, lot])
  place = pick(edit rng, [Place.lab, :lab, :annex, :shed, :barn])
  room = pick(edit rng, [Place.lab, :annex, :shed, :barn])
  if lots.size < 3 { return :receive(room) }
  match rng.below(105) {
    0..=21 => :move(any, place)
    22..=33 => :seal(bucket)
    34..=45 => :open(bucket)
    46..=60 => :pack(lot, bucket)
    61..=68 => :unpack(lot)
    69..=70 if lots.size < most_lots => :split(lot)
    69..=84 => :inspect(any)
    85..=88 => :board(bucket)
    89..=92 => :unload(bucket, place)
    93..=95 => :find_clear(room)
    96..=98 => :discard(lot)
    99..=100 => :find_pest_in(any)
    else => :find_pest(room)
  }
}

fn Trial.room(self, place: Place) -> Int {
  match place {
    :lab => @depot.lab
    :annex => @annex
    :shed => @depot.shed
    :barn => @depot.barn
    :boat | :bin => panic("no step names that as a room")
  }
}

fn Trial.request(self, step: Step) -> (Text, Text) {
  match step {
    :receive(place) => {
      body = json.object().put("item_id", @depot.rice).put("quantity", model.lot_size)
      ("/lots", body.put("room_id", @room(place)).finish())
    }
    :add_bucket(place) => {
      body = json.object().put("label", "B{@things.size}")
      ("/containers", body.put("room_id", @room(place)).finish())
    }
    :move(i, place) => ("{@things[i].path}/move", just("room_id", @room(place)))
    :seal(i) => ("{@things[i].path}/seal", "")
    :open(i) => ("{@things[i].path}/open", "")
    :pack(i, bucket) => ("{@things[i].path}/pack", just("container_id", @things[bucket].id))
    :unpack(i) => ("{@things[i].path}/unpack", "")
    :split(i) => ("{@things[i].path}/split", just("quantity", 1))
    :discard(i) => ("{@things[i].path}/discard", `{"note":"Damp"}`)
    :find_pest_in(i) => ("{@things[i].path}/checks", scene.pest)
    :inspect(i) => ("{@things[i].path}/checks", scene.clear)
    :board(i) => ("{@things[i].path}/board", just("sailing_id", @sailing))
    :unload(i, place) => ("{@things[i].path}/unload", just("room_id", @room(place)))
    :find_clear(place) => ("/rooms/{@room(place)}/checks", scene.clear)
    :find_pest(place) => ("/rooms/{@room(place)}/checks", scene.pest)
  }
}

fn Trial.attempt(edit self, step: Step) {
  (path, body) = @request(step)
  reply = warden().post(path, body)
  if not @model.allows(step) {
    expect reply.status() == 409
    return
  }

  if step is :discard(_) {
    expect reply.status() == 204
  } else {
    expect reply.status() is 200 | 201
  }

  @model.apply(step)
  if @model.things.get(@things.size) is some(added) {
    id = reply.int_at("id")
    thing = scene.Thing {
      id,
      path: if added.is_bucket { "/containers/{id}" } else { "/lots/{id}" },
    }

    if step is :receive(_) { thing.allocate(@sailing) }
    @things.push(thing)
  }

  @compare()
}

// Chance alone seldom brings together what these steps need.
fn Trial.prepare(edit self, step: Step, clean_room: Place) {
  if step is :inspect(i) { @attempt(:move(i, clean_room)) }
  if step is :board(i) { @attempt(:seal(i)) }
  if step is :pack(lot, bucket) {
    for first in [
      Step.unpack(lot),
      :move(lot, clean_room),
      :move(bucket, clean_room),
      :open(bucket),
    ] {
      @attempt(first)
    }
  }
}

// What the service says of each thing, by its path.
fn shown_statuses() -> Map<Text, Status> {
  var shown = Map<Text, Status>()
  for list in ["/lots", "/containers"] {
    page = json.parse(warden().get(list).body)
    for item in page.at("items").items() {
      known = item.at("clearance")
      shown["{list}/{item.at("id").int()}"] = if known.at("is_cleared").bool() {
        :cleared
      } else if known.at("exposure_cause").text() == "pest" {
        :pest
      } else {
        :uncleared
      }
    }
  }

  shown
}

fn Trial.compare(self) {
  shown = shown_statuses()
  var listed = Set<Text>(), cleared_quantity = 0
  for i, status in @model.statuses() {
    if @model.things[i].place == :bin { continue }
    expect shown.get(@things[i].path) == status
    if status == :pest and @model.things[i].inside is none { listed.add(@things[i].path) }
    if status == :cleared { cleared_quantity += @model.things[i].quantity }
  }

  expect shown.size == @model.things.count(thing => thing.place != :bin)
  expect Set.of(scene.reinspections(page_size: 100)) == listed

  total = @model.things.sum(thing => thing.quantity)
  (ready, held) = (min(cleared_quantity, requested), min(total, requested))
  expect scene.tally_of(@sailing)
    == [requested, ready, held - ready, requested - held, total - held]
}

test "the service agrees with a model that replays the whole history" {
  set_time_limit(5m)
  seed = each(1..=8)
  with_depot(depot => {
    var rng = random.new(seed)
    var trial = Trial {
      depot,
      annex: scene.add_room("Annex", "clean"),
      sailing: scene.add_sailing(scene.add_island("Skua"), 10),
    }

    scene.order(trial.sailing, depot.rice, requested)
    for _ in 0..buckets { trial.attempt(:add_bucket(:lab)) }
    for _ in 0..3 { trial.attempt(:receive(:lab)) }
    for _ in 0..400 {
      step = random_step(edit rng, trial.model.things)
      if rng.below(4) > 0 { trial.prepare(step, pick(edit rng, [Place.lab, :annex])) }
      trial.attempt(step)

      // Hindsight only matters in a room that isn't yet known to be infested.
      if trial.model.room_of_new_pest() is some(room) and rng.below(4) > 0 {
        trial.attempt(:find_clear(room))
      }
    }
  })
}
