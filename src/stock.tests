import json
import keys { KeyChecks }
import random
import server/scenarios { Reply }
import ./model { Item, Line, Model, Place, Status, Step }
import ./scene { Depot, just, warden, with_depot }

with scenarios
with Keys, KeyChecks = scene.test_keys()

// Long random days of work, on the service and on the model side by side.
type Trial {
  depot: Depot,
  annex: Int,
  island: Int,
  first_event: Int,  // Each step that's taken is one event.
  model: Model = Model(),
  things: List<scene.Thing> = [],
  sailings: List<Int> = [],
  reached: Set<Milestone> = Set(),
}

fn Trial.new(depot: Depot) -> Trial {
  (annex, island) = (scene.add_room("Annex", "clean"), scene.add_island("Skua"))
  Trial { depot, annex, island, first_event: scene.latest_event() + 1 }
}

// What every run has to reach, so that a change to the weights can't quietly empty the test.
type Milestone =
  | uncleared_aboard
  | boat_closed
  | cargo_held
  | carrier_moved
  | lots_merged
  | pest_in_cargo
  | boat_pest_found_ashore
  | island_check
  | essential_ahead_of_island

// ## Choosing steps

fn pick<T: Copy>(edit rng: random.Rng, choices: [T]) -> T { choices[rng.below(choices.size)] }

// The weights keep things moving through inspection, so that a pest has clearances to cancel.
fn random_step(edit rng: random.Rng, world: Model) -> Step {
  buckets = world.which(thing => thing.is_bucket and thing.place != :island)
  lots = world.which(thing => thing.quantity > 0 and thing.place != :island)
  aboard = world.which(thing => thing.is_bucket and thing.place == :boat)
  landed = world.which(thing => thing.place == :island)
  upcoming = List.filled_by(world.sailings.size, n => n).filter(n => world.is_upcoming(n))
  (room, item) = (pick(edit rng, model.rooms), pick(edit rng, Item.all))
  day = pick(edit rng, [1, 10, 20])  // So few that sailings often tie. The first is overdue.

  // Replace what has sailed or been thrown away.
  if upcoming.size < 2 { return :plan(day) }
  if buckets.size < 3 { return :add_bucket(room) }
  if lots.size < 4 { return :receive(room, item) }

  (bucket, lot) = (pick(edit rng, buckets), pick(edit rng, lots))
  any = if rng.below(8) == 0 and not landed.is_empty() {
    pick(edit rng, landed)
  } else {
    pick(edit rng, [bucket, lot])
  }

  sailing = if rng.below(8) == 0 {
    rng.below(world.sailings.size)
  } else {
    pick(edit rng, upcoming)
  }

  goods = world.things.first_where(thing => thing.inside == bucket)
  line = Line { quantity: 1 + rng.below(10), is_essential: rng.below(3) > 0 }
  match rng.below(152) {
    0..=21 => :move(any, room)
    22..=33 => :seal(bucket)
    34..=43 => :open(bucket)
    44..=58 => :pack(lot, bucket)
    59..=66 => :unpack(lot)
    67..=68 if lots.size < 6 => :split(lot)
    67..=82 => :inspect(any)
    83..=86 => :board(bucket, goods?.sailing else sailing)
    87..=91 => :unload(aboard.first() else bucket, room)
    92 if not aboard.is_empty() => :find_pest_in(aboard[0])
    92..=95 => :find_clear(room)
    96..=97 => :discard(lot)
    98..=101 => :find_pest_in(any)
    102..=106 => :find_pest(room)
    107..=116 => :allocate(lot, sailing)
    117 => :allocate(lot, none)
    118 if world.sailings[sailing].lines[Int(item)].quantity > 0 => :order(sailing, item, Line {})
    118..=125 => :order(sailing, item, line)
    126..=127 => :reschedule(sailing, day)
    128..=129 => :find_boat_pest(sailing)
    130..=133 => :find_boat_clear(world.things[aboard.first() else bucket].sailing else sailing)
    134..=136 => :sight(room)
    137 => :sight_on_boat(sailing)
    138..=141 => :treat(world.which(thing => thing.is_carrier).first() else any)
    142..=149 => {
      alike = lots.filter(i => i != lot and world.things[i].item == world.things[lot].item)
      :merge(lot, pick(edit rng, if alike.is_empty() or rng.below(8) == 0 { lots } else { alike }))
    }
    else => :depart(world.things[aboard.first() else bucket].sailing else sailing)
  }
}

// Chance alone seldom brings together what these steps need.
fn preparation(edit rng: random.Rng, step: Step, world: Model) -> List<Step> {
  (clean_room, store) = (pick(edit rng, [Place.lab, :annex]), pick(edit rng, [Place.shed, :barn]))
  match step {
    :inspect(i) => {
      var steps: List<Step> = [:move(i, clean_room)]
      if world.things[i].is_carrier and rng.below(4) > 0 { steps.insert(0, :treat(i)) }
      if world.things[i].is_bucket { steps.push(:open(i)) }
      steps
    }
    :board(bucket, sailing) => {
      goods = world.which(thing => thing.inside == bucket and thing.sailing != sailing)
      var steps = goods.map(lot => Step.allocate(lot, sailing))
      if world.things[bucket].is_carrier { steps.push(:treat(bucket)) }
      if rng.below(4) > 0 {
        steps.append([:move(bucket, clean_room), :open(bucket), :inspect(bucket)])
      }

      if (world.is_infested(sailing) or world.is_boat_suspect(sailing)) and rng.below(4) > 0 {
        steps.push(:find_boat_clear(sailing))
      }

      for room in [clean_room, store] {
        if world.is_suspect(room) and rng.below(4) > 0 { steps.push(:find_clear(room)) }
      }

      steps + [Step.seal(bucket), :move(bucket, store)]
    }
    :find_pest_in(i) if world.things[i].is_bucket and rng.below(2) == 0 => {
      board = Step.board(i, world.sailings.size - 1)
      preparation(edit rng, board, world) + [board, :unload(i, store)]
    }
    :sight(room) if rng.below(2) == 0 => {
      bucket = world.which(thing => thing.is_bucket and thing.is_ashore()).first() else return []
      board = Step.board(bucket, world.sailings.size - 1)
      preparation(edit rng, board, world) + [:move(bucket, room), board]
    }
    :find_clear(room) => world
      .which(thing => thing.is_carrier and thing.place == room and thing.inside is none)
      .map(i => Step.treat(i))
    :pack(lot, bucket) => {
      [:unpack(lot), :move(lot, clean_room), :move(bucket, clean_room), :open(bucket)]
    }
    :merge(lot, poured) => {
      steps: List<Step> = [:allocate(poured, world.things[lot].sailing)]
      steps + [lot, poured].flat_map(i => [Step.unpack(i), :move(i, clean_room)])
    }
    :depart(sailing) => {
      statuses = world.statuses()
      aboard = world.which(thing => thing.is_bucket and thing.place == :boat)
      unloads = aboard.filter(i => statuses[i] != :cleared).map(i => Step.unload(i, store))
      ashore = world.which(thing => thing.is_bucket and model.rooms.has(thing.place))
      board = Step.board(ashore.first() else return unloads, sailing)
      unloads + preparation(edit rng, board, world) + [board]
    }
    else => []
  }
}

// ## Taking a step

fn Trial.item(self, item: Item) -> Int {
  if item == :rice { @depot.rice } else { @depot.tea }
}

fn Trial.room(self, place: Place) -> Int {
  match place {
    :lab => @depot.lab
    :annex => @annex
    :shed => @depot.shed
    :barn => @depot.barn
    :boat | :island | :bin => panic("no step names that as a room")
  }
}

fn Trial.request(self, step: Step) -> (Text, Text) {
  match step {
    :receive(place, item) => {
      body = json.object().put("item_id", @item(item)).put("quantity", model.lot_size)
      ("/lots", body.put("room_id", @room(place)).finish())
    }
    :add_bucket(place) => {
      body = json.object().put("label", "B{@things.size}")
      ("/containers", body.put("room_id", @room(place)).finish())
    }
    :move(i, place) => ("{@things[i].path}/move", just("room_id", @room(place)))
    :seal(i) => ("{@things[i].path}/seal", "")
    :open(i) => ("{@things[i].path}/open", "")
    :pack(i, bucket) => ("{@things[i].path}/pack", just("container_id", @things[bucket].id))
    :unpack(i) => ("{@things[i].path}/unpack", "")
    :split(i) => ("{@things[i].path}/split", just("quantity", 1))
    :merge(i, poured) => ("{@things[i].path}/merge", just("lot_id", @things[poured].id))
    :discard(i) => ("{@things[i].path}/discard", `{"note":"Damp"}`)
    :find_pest_in(i) => ("{@things[i].path}/checks", scene.pest)
    :treat(i) => ("{@things[i].path}/treat", scene.treatment)
    :inspect(i) => ("{@things[i].path}/checks", scene.clear)
    :board(i, sailing) => ("{@things[i].path}/board", just("sailing_id", @sailings[sailing]))
    :unload(i, place) => ("{@things[i].path}/unload", just("room_id", @room(place)))
    :find_clear(place) => ("/rooms/{@room(place)}/checks", scene.clear)
    :find_pest(place) => ("/rooms/{@room(place)}/checks", scene.pest)
    :find_boat_clear(sailing) => ("/sailings/{@sailings[sailing]}/checks", scene.clear)
    :find_boat_pest(sailing) => ("/sailings/{@sailings[sailing]}/checks", scene.pest)
    :sight(place) => ("/rooms/{@room(place)}/sightings", "")
    :sight_on_boat(sailing) => ("/sailings/{@sailings[sailing]}/sightings", "")
    :allocate(i, none) => ("{@things[i].path}/allocate", `{"sailing_id":null}`)
    :allocate(i, some(n)) => ("{@things[i].path}/allocate", just("sailing_id", @sailings[n]))
    :plan(day) => {
      body = json.object().put("island_id", @island).put("departs_at", scene.morning_of(day))
      ("/sailings", body.finish())
    }
    :reschedule(sailing, day) => {
      body = json.object().put("departs_at", scene.morning_of(day))
      ("/sailings/{@sailings[sailing]}/reschedule", body.finish())
    }
    :order(sailing, item, line) => {
      body = json.object().put("quantity", line.quantity).put("is_essential", line.is_essential)
      ("/sailings/{@sailings[sailing]}/order/{@item(item)}", body.finish())
    }
    :depart(sailing) => ("/sailings/{@sailings[sailing]}/depart", "")
  }
}

fn Trial.send(self, step: Step) -> Reply {
  (path, body) = @request(step)
  :order(_, _, line) = step else return warden().post(path, body)
  if line.quantity == 0 { warden().delete(path) } else { warden().put(path, body) }
}

fn Trial.attempt(edit self, step: Step) {
  reply = @send(step)
  if not @model.allows(step) {
    expect reply.status() == 409
    return
  }

  if step is :discard(_) | :order(_, _, _) {
    expect reply.status() == 204
  } else {
    expect reply.status() is 200 | 201
  }

  @model.apply(step)
  if step is :plan(_) { @sailings.push(reply.int_at("id")) }
  if @model.things.get(@things.size) is some(added) {
    id = reply.int_at("id")
    path = if added.is_bucket { "/containers/{id}" } else { "/lots/{id}" }
    @things.push(scene.Thing { id, path })
  }

  if step is :find_pest(_) | :find_pest_in(_) | :find_boat_pest(_) | :find_boat_clear(_) {
    @compare_tracing(reply)
  }

  (statuses, held) = (@model.statuses(), @model.held())
  @note_milestones(step, statuses)
  @compare_stock(statuses)
  @compare_places(statuses)
  for sailing in 0..@sailings.size {
    if @model.is_upcoming(sailing) or step is :depart(_) {
      @compare_sailing(sailing, statuses, held)
    }

    if @model.has_uncleared_cargo(sailing, statuses) {
      expect scene.refusal("/sailings/{@sailings[sailing]}/depart") == "uncleared_aboard"
      @reached.add(:uncleared_aboard)
    } else if @model.is_upcoming(sailing) and @model.is_infested(sailing) {
      expect scene.refusal("/sailings/{@sailings[sailing]}/depart") == "boat_infested"
      @reached.add(:boat_closed)
    } else if @model.is_upcoming(sailing) and @model.is_kept_in_port(sailing, held) {
      expect scene.refusal("/sailings/{@sailings[sailing]}/depart") == "held"
      if not @model.is_boat_suspect(sailing) { @reached.add(:cargo_held) }
    }
  }
}

fn Trial.note_milestones(edit self, step: Step, statuses: [Status]) {
  if step is :find_pest_in(_) and not @model.boats_of_new_pest().is_empty() {
    is_ashore = @model.room_of_new_pest() is not none
    @reached.add(if is_ashore { :boat_pest_found_ashore } else { :pest_in_cargo })
  }

  if step is :move(i, _) and @model.things[i].is_carrier { @reached.add(:carrier_moved) }
  if step is :merge(_, _) { @reached.add(:lots_merged) }
  if step is :inspect(i) and @model.things[i].place == :island { @reached.add(:island_check) }
  listed = @model.reinspections(statuses).map(((_, priority)) => priority)
  if listed.has(:next_sailing_essential) and listed.has(:on_island) {
    @reached.add(:essential_ahead_of_island)
  }
}

// ## Comparing the two

// Each thing's status, whether it's a carrier, and any quantity, by its path.
fn shown_statuses() -> Map<Text, (Status, Bool, Int)> {
  var shown = Map<Text, (Status, Bool, Int)>()
  for list in ["/lots", "/containers"] {
    page = json.parse(warden().get(list).body)
    for item in page.at("items").items() {
      known = item.at("clearance")
      status: Status = if known.at("is_cleared").bool() {
        :cleared
      } else if known.at("exposure_cause").text() == "pest" {
        :pest
      } else {
        :uncleared
      }

      quantity = if list == "/lots" { item.at("quantity").int() } else { 0 }
      shown["{list}/{item.at("id").int()}"] = (status, known.at("is_carrier").bool(), quantity)
    }
  }

  shown
}

fn Trial.compare_stock(self, statuses: [Status]) {
  shown = shown_statuses()
  for i, status in statuses {
    thing = @model.things[i]
    if thing.place == :bin { continue }
    expect shown.get(@things[i].path) == (status, thing.is_carrier, thing.quantity)
  }

  expect shown.size == @model.things.count(thing => thing.place != :bin)
  expect scene.reinspection_jobs(page_size: 5)
    == @model.reinspections(statuses).map(((i, priority)) => (copy @things[i].path, "{priority}"))
}

fn Trial.compare_places(self, statuses: [Status]) {
  expected = @model.places_to_check(statuses).map(place => {
    (kind, id) = match place.site {
      :room(room) => ("room", @room(room))
      :boat(sailing) => ("sailing", @sailings[sailing])
    }

    json.object()
      .put("kind", kind)
      .put("id", id)
      .put("is_suspect", place.is_suspect)
      .put("is_infested", place.is_infested)
      .put("pest_event", @first_event + place.time)
      .put("is_urgent", place.is_urgent)
      .finish()
  })

  expect scene.place_entries(page_size: 4) == expected
}

// `checked` is the reply to the last step, which was a check.
fn Trial.compare_tracing(self, checked: Reply) {
  exposed = @model.newly_exposed()
  buckets = exposed.count(i => @model.things[i].is_bucket)
  expect checked.int_at("exposed.containers") == buckets
  expect checked.int_at("exposed.lots") == exposed.size - buckets

  var trails = List.filled(@things.size, List<Int>())
  for sailing, id in @sailings {
    expect scene.is_infested("/sailings/{id}") == @model.is_infested(sailing)
    expect scene.is_suspect("/sailings/{id}") == @model.is_boat_suspect(sailing)
    for i, carries in @model.reach_from_boat(sailing) {
      if carries { trails[i].push(id) }
    }
  }

  for i in @model.which(thing => thing.place != :bin) {
    expect @things[i].sailing_trail() == json.encode(trails[i])
  }
}

fn Trial.compare_sailing(self, sailing: Int, statuses: [Status], held: [Bool]) {
  order = json.parse(warden().get("/sailings/{@sailings[sailing]}/order").body)
  expect order.at("lines")
      .items()
      .map(
        line => (line.at("item_id").int(), scene.tally_fields.map(field => line.at(field).int()))
      )
    == @model.order(sailing, statuses).map(((item, numbers)) => (@item(item), copy numbers))

  page = json.parse(warden().get("/sailings/{@sailings[sailing]}/containers").body)
  expect page.at("items")
      .items()
      .map(bucket => (bucket.at("id").int(), bucket.at("may_sail").bool()))
    == @model.decisions(sailing, statuses, held)
      .map((i, may_sail) => (@things[i].id, may_sail))
      .sorted()
}

test "the service agrees with a model that replays the whole history" {
  set_time_limit(10m)
  seed = each(1..=8)
  with_depot(depot => {
    var rng = random.new(seed), trial = Trial(depot)
    for count in 0..1500 {
      if count >= 550 and trial.reached.size == Milestone.all.size { break }
      step = random_step(edit rng, trial.model)
      if rng.below(4) > 0 {
        for first in preparation(edit rng, step, trial.model) { trial.attempt(first) }
      }

      trial.attempt(step)

      // Hindsight only matters in a room that isn't yet known to be infested.
      if trial.model.room_of_new_pest() is some(room) and rng.below(4) > 0 {
        // A carrier is either treated where it is, or taken to a store.
        if step is :find_pest_in(i) {
          trial.attempt(pick(edit rng, [Step.treat(i), :move(i, :shed)]))
        }

        trial.attempt(:find_clear(room))
      }
    }

    for milestone in Milestone.all { expect trial.reached.has(milestone) }
  })
}

// Goods are repacked in the lab, and taken to the annex for a pest to be found in them. So a room
// seldom accounts for what's exposed, as it mostly does above.
fn repacking_steps(edit rng: random.Rng, world: Model) -> List<Step> {
  buckets = world.which(thing => thing.is_bucket)
  lots = world.which(thing => thing.quantity > 0)
  if buckets.size < 4 { return [:add_bucket(:lab)] }
  if lots.size < 5 { return [:receive(:lab, :rice)] }

  (bucket, lot) = (pick(edit rng, buckets), pick(edit rng, lots))
  any = pick(edit rng, [bucket, lot])
  take_out: List<Step> = if world.things[lot].inside is none { [] } else { [:unpack(lot)] }
  other = pick(edit rng, lots)
  steps: List<Step> = match rng.below(22) {
    0..=3 => [:pack(lot, bucket)]
    4..=5 => []
    6..=7 if lots.size < 8 => [:split(lot)]
    6..=7 => [:discard(lot)]
    8..=12 => [:inspect(any)]
    13..=15 => [:unpack(other), :merge(lot, other)]
    16..=17 if lots.size < 8 => [:split(lot)]
    else => [
      :move(any, :annex),
      :find_pest_in(any),
      :treat(any),
      :move(any, :lab),
      :find_clear(:annex),
    ]
  }

  take_out + steps
}

test "a pest in goods exposes what the model says, however they were split, merged and repacked" {
  set_time_limit(5m)
  seed = each(1..=4)
  with_depot(depot => {
    var rng = random.new(seed), trial = Trial(depot)
    for _ in 0..200 {
      for step in repacking_steps(edit rng, trial.model) { trial.attempt(step) }
    }
  })
}

// ## Short voyages
// Each starts with a cleared sack in several parts, handles those a little, and ends with a pest in
// one of them. So the pest has clearances to cancel, and trails that no earlier one has cut short.

// What every run of voyages has to reach.
type Outcome =
  | discard_room_infested
  | discard_room_spared
  | sailed_cargo_listed
  | boat_suspect_by_stock
  | boat_suspect_by_discards

// What may happen on a voyage, in this order, and how often. The bucket starts with a part of the
// sack in it, and the bystander is another that starts empty.
table Handling        | percent: Int {
  repack              | 20
  board_bucket        | 80
  board_bystander     | 70
  depart              | 35
  throw_out_goods     | 50
  check_bucket        | 60
  merge               | 25
  scatter             | 80
  discard             | 60
  check_after_discard | 35
  sight               | 20
  check_room          | 25
  check_boat          | 20
}

// `first` is the first thing that these steps add.
fn voyage_start(first: Int) -> List<Step> {
  (sack, bucket, bystander) = (first, first + 1, first + 2)
  arrivals: List<Step> = [:receive(:lab, :rice), :add_bucket(:lab), :add_bucket(:lab)]
  checks = [sack, bucket, bystander].map(i => Step.inspect(i))
  arrivals + checks + [Step.split(sack), :split(sack), :pack(first + 3, bucket)]
}

// Leaves a bucket open in the lab, or a lot loose there, unless it has sailed.
fn fetch(i: Int, world: Model) -> List<Step> {
  thing = world.things[i]
  if thing.inside is some(bucket) { return fetch(bucket, world) + [Step.unpack(i)] }
  var steps = List<Step>()
  if thing.place != :lab {
    steps.push(if thing.place == :boat { :unload(i, :lab) } else { :move(i, :lab) })
  }

  if thing.is_sealed { steps.push(:open(i)) }
  steps
}

fn voyage_steps(edit rng: random.Rng, world: Model, first: Int, handling: Handling) -> List<Step> {
  (bucket, bystander, sailing) = (first + 1, first + 2, world.sailings.size - 1)
  lots = world.which(thing => thing.quantity > 0).filter(i => i >= first)
  if rng.below(100) >= handling.percent or lots.is_empty() { return [] }
  (lot, other, room) = (pick(edit rng, lots), pick(edit rng, lots), pick(edit rng, model.rooms))
  match handling {
    :repack => fetch(lot, world) + [Step.pack(lot, pick(edit rng, [bucket, bystander]))]
    :board_bucket | :board_bystander => {
      boarder = if handling == :board_bucket { bucket } else { bystander }
      world.which(thing => thing.inside == boarder).map(i => Step.allocate(i, sailing))
        + [Step.seal(boarder), :move(boarder, room), :board(boarder, sailing)]
    }
    :depart => [:depart(sailing), :plan(10)]
    :throw_out_goods => world
      .which(thing => thing.inside == bucket)
      .flat_map(i => fetch(i, world) + [Step.discard(i)])
    :check_bucket => fetch(bucket, world) + [Step.inspect(bucket)]
    :merge => [lot, other].flat_map(i => fetch(i, world) + [Step.allocate(i, none)])
      + [Step.merge(lot, other)]
    :scatter => lots.map(i => Step.move(i, pick(edit rng, model.rooms)))
    :discard => fetch(lot, world) + [Step.move(lot, room), :discard(lot)]
    :check_after_discard => world.things[first..]
      .filter_map(thing => thing.discarded_in)
      .map(place => Step.find_clear(place))
    :sight => [:sight(room)]
    :check_room => [:find_clear(room)]
    :check_boat => [:find_boat_clear(sailing)]
  }
}

// Any of the voyage's things that can take a report, but more often a lot.
fn pick_host(edit rng: random.Rng, world: Model, first: Int) -> Int {
  wants_bucket = rng.below(8) == 0
  hosts = world.which(thing => thing.is_bucket == wants_bucket and not thing.was_poured_away())
  host = pick(edit rng, hosts.filter(i => i >= first))
  world.things[host].inside else host
}

// Leaves every place clear, and the boat empty.
fn voyage_end(world: Model) -> List<Step> {
  aboard = world.which(thing => thing.is_bucket and thing.place == :boat)
  world.which(thing => thing.is_carrier and thing.inside is none).map(i => Step.treat(i))
    + aboard.map(i => Step.unload(i, :barn))
    + model.rooms.map(room => Step.find_clear(room))
    + [Step.find_boat_clear(world.sailings.size - 1)]
}

fn Trial.attempt_all(edit self, steps: [Step]) {
  for step in steps { @attempt(step) }
}

// The last step found a pest in that thing.
fn outcomes(world: Model, found_in: Int) -> List<Outcome> {
  is_discarded = world.things[found_in].place == :bin
  touched = world.reach_from_thing(found_in)
  links = world.newly_suspect_boats().flat_map(boat => world.links_to_boat(found_in, boat))
  has_link_in_stock = links.any(i => world.things[i].place != :bin)
  Outcome.all.filter(outcome => match outcome {
    :discard_room_infested => is_discarded and world.room_of_new_pest() is not none
    :discard_room_spared => is_discarded and world.room_of_new_pest() is none
    :sailed_cargo_listed => world.boats_of_new_pest().is_empty()
      and world.newly_exposed().any(i => {
        shared_the_room = world.room_of_new_pest() is some(room) and world.reach_from_room(room)[i]
        world.things[i].place == :island and not touched[i] and not shared_the_room
      })
    :boat_suspect_by_stock => has_link_in_stock
    :boat_suspect_by_discards => not links.is_empty() and not has_link_in_stock
  })
}

test "a pest in goods does what the model says, after they've boarded, sailed or been thrown out" {
  set_time_limit(10m)
  seed = each(2, 3, 4, 6)  // Not every seed reaches every outcome.
  with_depot(depot => {
    var rng = random.new(seed), trial = Trial(depot), reached = Set<Outcome>()
    trial.attempt(:plan(10))
    for _ in 0..25 {
      first = trial.things.size
      trial.attempt_all(voyage_start(first))
      for handling in Handling.all {
        trial.attempt_all(voyage_steps(edit rng, trial.model, first, handling))
      }

      found_in = pick_host(edit rng, trial.model, first)
      trial.attempt(:find_pest_in(found_in))
      reached.extend(outcomes(trial.model, found_in))
      trial.attempt_all(voyage_end(trial.model))
    }

    for outcome in Outcome.all { expect reached.has(outcome) }
  })
}
