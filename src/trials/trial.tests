// Takes each step on the service and on the model side by side, and compares all that they show.
// The other files in this folder choose the steps, at random.
import json
import random
import server/scenarios { Reply }
import ../model { Item, Model, Place, Status, Step }
import ../scene { Depot, just, warden }
import ./milestones { Milestone, Run }

pub fn pick<T: Copy>(edit rng: random.Rng, choices: [T]) -> T { choices[rng.below(choices.size)] }

pub type Trial {
  depot: Depot,
  annex: Int,
  island: Int,
  first_event: Int,  // Each step that's taken is one event.
  pub readonly model: Model = Model(),
  things: List<scene.Thing> = [],
  sailings: List<Int> = [],
  reached: Set<Milestone> = Set(),
}

pub fn Trial.new(depot: Depot) -> Trial {
  (annex, island) = (scene.add_room("Annex", "clean"), scene.add_island("Skua"))
  Trial { depot, annex, island, first_event: scene.latest_event() + 1 }
}

// What that kind of run has to reach, and this one hasn't.
pub fn Trial.missed(self, run: Run) -> List<Milestone> {
  Milestone.all.filter(milestone => milestone.run == run and not @reached.has(milestone))
}

// ## Taking a step

fn Trial.item(self, item: Item) -> Int {
  if item == :rice { @depot.rice } else { @depot.tea }
}

fn Trial.room(self, place: Place) -> Int {
  match place {
    :lab => @depot.lab
    :annex => @annex
    :shed => @depot.shed
    :barn => @depot.barn
    :boat | :island | :bin => panic("no step names that as a room")
  }
}

fn Trial.request(self, step: Step) -> (Text, Text) {
  match step {
    :receive(place, item) => {
      body = json.object().put("item_id", @item(item)).put("quantity", model.lot_size)
      ("/lots", body.put("room_id", @room(place)).finish())
    }
    :add_bucket(place) => {
      body = json.object().put("label", "B{@things.size}")
      ("/containers", body.put("room_id", @room(place)).finish())
    }
    :move(i, place) => ("{@things[i].path}/move", just("room_id", @room(place)))
    :seal(i) => ("{@things[i].path}/seal", "")
    :open(i) => ("{@things[i].path}/open", "")
    :pack(i, bucket) => ("{@things[i].path}/pack", just("container_id", @things[bucket].id))
    :unpack(i) => ("{@things[i].path}/unpack", "")
    :split(i) => ("{@things[i].path}/split", just("quantity", 1))
    :merge(i, poured) => ("{@things[i].path}/merge", just("lot_id", @things[poured].id))
    :discard(i) => ("{@things[i].path}/discard", `{"note":"Damp"}`)
    :find_pest_in(i) => ("{@things[i].path}/checks", scene.pest)
    :treat(i) => ("{@things[i].path}/treat", scene.treatment)
    :inspect(i) => ("{@things[i].path}/checks", scene.clear)
    :board(i, sailing) => ("{@things[i].path}/board", just("sailing_id", @sailings[sailing]))
    :unload(i, place) => ("{@things[i].path}/unload", just("room_id", @room(place)))
    :find_clear(place) => ("/rooms/{@room(place)}/checks", scene.clear)
    :find_pest(place) => ("/rooms/{@room(place)}/checks", scene.pest)
    :find_boat_clear(sailing) => ("/sailings/{@sailings[sailing]}/checks", scene.clear)
    :find_boat_pest(sailing) => ("/sailings/{@sailings[sailing]}/checks", scene.pest)
    :sight(place) => ("/rooms/{@room(place)}/sightings", "")
    :sight_on_boat(sailing) => ("/sailings/{@sailings[sailing]}/sightings", "")
    :allocate(i, none) => ("{@things[i].path}/allocate", `{"sailing_id":null}`)
    :allocate(i, some(n)) => ("{@things[i].path}/allocate", just("sailing_id", @sailings[n]))
    :plan(day) => {
      body = json.object().put("island_id", @island).put("departs_at", scene.morning_of(day))
      ("/sailings", body.finish())
    }
    :reschedule(sailing, day) => {
      body = json.object().put("departs_at", scene.morning_of(day))
      ("/sailings/{@sailings[sailing]}/reschedule", body.finish())
    }
    :order(sailing, item, line) => {
      body = json.object().put("quantity", line.quantity).put("is_essential", line.is_essential)
      ("/sailings/{@sailings[sailing]}/order/{@item(item)}", body.finish())
    }
    :depart(sailing) => ("/sailings/{@sailings[sailing]}/depart", "")
  }
}

fn Trial.send(self, step: Step) -> Reply {
  (path, body) = @request(step)
  :order(_, _, line) = step else return warden().post(path, body)
  if line.quantity == 0 { warden().delete(path) } else { warden().put(path, body) }
}

pub fn Trial.attempt_all(edit self, steps: [Step]) {
  for step in steps { @attempt(step) }
}

pub fn Trial.attempt(edit self, step: Step) {
  reply = @send(step)
  if not @model.allows(step) {
    expect reply.status() == 409
    return
  }

  if step is :discard(_) | :order(_, _, _) {
    expect reply.status() == 204
  } else {
    expect reply.status() is 200 | 201
  }

  @model.apply(step)
  if step is :plan(_) { @sailings.push(reply.int_at("id")) }
  if @model.things.get(@things.size) is some(added) {
    id = reply.int_at("id")
    path = if added.is_bucket { "/containers/{id}" } else { "/lots/{id}" }
    @things.push(scene.Thing { id, path })
  }

  if step is :find_pest(_) | :find_pest_in(_) | :find_boat_pest(_) | :find_boat_clear(_) {
    @compare_tracing(reply)
  }

  (statuses, held) = (@model.statuses(), @model.held())
  @reached.extend(milestones.of_step(@model, step, statuses))
  @compare_stock(statuses)
  @compare_places(statuses)
  for sailing in 0..@sailings.size {
    if @model.is_upcoming(sailing) or step is :depart(_) {
      @compare_sailing(sailing, statuses, held)
    }

    if @model.has_uncleared_cargo(sailing, statuses) {
      expect scene.refusal("/sailings/{@sailings[sailing]}/depart") == "uncleared_aboard"
      @reached.add(:uncleared_aboard)
    } else if @model.is_upcoming(sailing) and @model.is_infested(sailing) {
      expect scene.refusal("/sailings/{@sailings[sailing]}/depart") == "boat_infested"
      @reached.add(:boat_closed)
    } else if @model.is_upcoming(sailing) and @model.is_kept_in_port(sailing, held) {
      expect scene.refusal("/sailings/{@sailings[sailing]}/depart") == "held"
      if not @model.is_boat_suspect(sailing) { @reached.add(:cargo_held) }
    }
  }
}

// ## Comparing the two

// Each thing's status, whether it's a carrier, and any quantity, by its path.
fn shown_statuses() -> Map<Text, (Status, Bool, Int)> {
  var shown = Map<Text, (Status, Bool, Int)>()
  for list in ["/lots", "/containers"] {
    page = json.parse(warden().get(list).body)
    for item in page.at("items").items() {
      known = item.at("clearance")
      status: Status = if known.at("is_cleared").bool() {
        :cleared
      } else if known.at("exposure_cause").text() == "pest" {
        :pest
      } else {
        :uncleared
      }

      quantity = if list == "/lots" { item.at("quantity").int() } else { 0 }
      shown["{list}/{item.at("id").int()}"] = (status, known.at("is_carrier").bool(), quantity)
    }
  }

  shown
}

fn Trial.compare_stock(self, statuses: [Status]) {
  shown = shown_statuses()
  for i, status in statuses {
    thing = @model.things[i]
    if thing.place == :bin { continue }
    expect shown.get(@things[i].path) == (status, thing.is_carrier, thing.quantity)
  }

  expect shown.size == @model.things.count(thing => thing.place != :bin)
  expect scene.reinspection_jobs(page_size: 5)
    == @model.reinspections(statuses).map(((i, priority)) => (copy @things[i].path, "{priority}"))
}

fn Trial.compare_places(self, statuses: [Status]) {
  expected = @model.places_to_check(statuses).map(place => {
    (kind, id) = match place.site {
      :room(room) => ("room", @room(room))
      :boat(sailing) => ("sailing", @sailings[sailing])
    }

    json.object()
      .put("kind", kind)
      .put("id", id)
      .put("is_suspect", place.is_suspect)
      .put("is_infested", place.is_infested)
      .put("pest_event", @first_event + place.time)
      .put("is_urgent", place.is_urgent)
      .finish()
  })

  expect scene.place_entries(page_size: 4) == expected
}

// `checked` is the reply to the last step, which was a check.
fn Trial.compare_tracing(self, checked: Reply) {
  exposed = @model.newly_exposed()
  buckets = exposed.count(i => @model.things[i].is_bucket)
  expect checked.int_at("exposed.containers") == buckets
  expect checked.int_at("exposed.lots") == exposed.size - buckets

  var trails = List.filled(@things.size, List<Int>())
  for sailing, id in @sailings {
    expect scene.is_infested("/sailings/{id}") == @model.is_infested(sailing)
    expect scene.is_suspect("/sailings/{id}") == @model.is_boat_suspect(sailing)
    for i, carries in @model.reach_from_boat(sailing) {
      if carries { trails[i].push(id) }
    }
  }

  for i in @model.which(thing => thing.place != :bin) {
    expect @things[i].sailing_trail() == json.encode(trails[i])
  }
}

fn Trial.compare_sailing(self, sailing: Int, statuses: [Status], held: [Bool]) {
  order = json.parse(warden().get("/sailings/{@sailings[sailing]}/order").body)
  expect order.at("lines")
      .items()
      .map(
        line => (line.at("item_id").int(), scene.tally_fields.map(field => line.at(field).int()))
      )
    == @model.order(sailing, statuses).map(((item, numbers)) => (@item(item), copy numbers))

  page = json.parse(warden().get("/sailings/{@sailings[sailing]}/containers").body)
  expect page.at("items")
      .items()
      .map(bucket => (bucket.at("id").int(), bucket.at("may_sail").bool()))
    == @model.decisions(sailing, statuses, held)
      .map((i, may_sail) => (@things[i].id, may_sail))
      .sorted()
}
