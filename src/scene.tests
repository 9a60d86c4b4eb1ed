// What the tests of routes share. A scene runs the real server beside an empty database.
import json
import keys { FakeKeys }
import sql
import server/db { Schema }
import server/scenarios { Reply, TestClient, as_user }
import server/test_db
import ./database
import ./main

// ## The server and its callers

const admin_token: Str = "the admin's token for tests"

// The test database accepts any client, so its password is empty.
pub fn test_keys() -> FakeKeys {
  FakeKeys.with_keys([("DATABASE_URL", "".bytes), ("ADMIN_TOKEN", admin_token.bytes)])
}

pub fn with_server(scene: fn()) { test_db.run(main.main, database.Migrations.steps, scene) }

// Earlier releases, each named for what it lacked, and how many migrations it had run.
pub table Release           | migrations: Int {
  before_admin_token_rule   | 22  // Up to `a_cleared_container_stands_safe`.
  before_boats_and_contacts | 24  // Up to `the_admin_has_no_stored_token`.
}

// Starts today's server on a database that the release left with those rows.
pub fn with_upgrade_from(release: Release, rows: [Sql], scene: fn()) {
  test_db.run(main.main, database.Migrations.steps[..release.migrations], inserts: rows, scene)
}

pub fn with_token(name: Str, token: Str) -> TestClient {
  as_user(name).with_header("authorization", "Bearer {token}")
}

pub fn warden() -> TestClient { with_token("admin", admin_token) }

pub fn add_person(name: Str, role: Str) -> TestClient {
  id = create("/accounts", json.object().put("name", name).put("role", role).finish())
  with_token(name, act("/accounts/{id}/token").text_at("token"))
}

// ## Requests

// Sends a change that has to succeed.
pub fn act(path: Str, body: Str = "") -> ignorable Reply {
  reply = warden().post(path, body)
  expect reply.status() is 200..=204
  reply
}

pub fn create(path: Str, body: Str) -> Int { act(path, body).int_at("id") }

// Sends a change that has to be refused, and returns the code that says why.
pub fn refusal(path: Str, body: Str = "") -> Text {
  reply = warden().post(path, body)
  expect reply.status() == 409
  reply.text_at("code")
}

// A body with one field.
pub fn just(name: Str, value: Int) -> Text { json.object().put(name, value).finish() }

// Every item of a list, in order, as JSON.
fn read_pages(path: Str, page_size: Int) -> List<Text> {
  var items = List<Text>(), after = ""
  loop {
    page = json.parse(warden().get("{path}?limit={page_size}&after={after}").body)
    for item in page.at("items").items() { items.push(item.json()) }
    after = page.at("next").opt_text() else return items
  }
}

// ## Rooms, items, islands and sailings

pub fn add_room(name: Str, kind: Str) -> Int {
  create("/rooms", json.object().put("name", name).put("kind", kind).finish())
}

pub fn add_item(name: Str) -> Int {
  create("/items", json.object().put("name", name).put("kind", "food").put("unit", "kg").finish())
}

pub fn add_island(name: Str) -> Int { create("/islands", json.object().put("name", name).finish()) }

// The day is in March 2027, and a scene begins on the first.
pub fn morning_of(day: Int) -> Text { "2027-03-{day.zero_pad(2)}T08:00:00Z" }

pub fn add_sailing(island: Int, day: Int) -> Int {
  departs_at = morning_of(day)
  create("/sailings", json.object().put("island_id", island).put("departs_at", departs_at).finish())
}

// The ids of a clean room, two stores and two items.
pub data Depot { lab: Int, shed: Int, barn: Int, rice: Int, tea: Int }

pub fn with_depot(scene: fn(Depot)) {
  with_server(() => scene(Depot {
    lab: add_room("Lab", "clean"),
    shed: add_room("Shed", "store"),
    barn: add_room("Barn", "store"),
    rice: add_item("Rice"),
    tea: add_item("Tea"),
  }))
}

// A depot with a second clean room, the next sailing, to which rice is essential, and a later one.
pub data Port { lab_2: Int, next: Int, later: Int }

pub fn with_port(scene: fn(Depot, Port)) {
  with_depot(depot => {
    island = add_island("Skua")
    (next, later) = (add_sailing(island, 10), add_sailing(island, 20))
    order(next, depot.rice, 15, is_essential: true)
    scene(depot, Port { lab_2: add_room("Lab 2", "clean"), next, later })
  })
}

// ## Handling lots and containers

// A lot or a container.
pub data Thing { id: Int, path: Text }

// The item is rice, unless another is given.
pub fn Depot.receive(self, quantity: Int, room: Int, item: Int? = none) -> Thing {
  body =
    json.object().put("item_id", item else @rice).put("quantity", quantity).put("room_id", room)
  id = create("/lots", body.finish())
  Thing { id, path: "/lots/{id}" }
}

pub fn add_bucket(label: Str, room: Int) -> Thing {
  id = create("/containers", json.object().put("label", label).put("room_id", room).finish())
  Thing { id, path: "/containers/{id}" }
}

pub fn Thing.move(self, room: Int) { act("{@path}/move", just("room_id", room)) }
pub fn Thing.seal(self) { act("{@path}/seal") }
pub fn Thing.open(self) { act("{@path}/open") }
pub fn Thing.pack(self, into: Thing) { act("{@path}/pack", just("container_id", into.id)) }
pub fn Thing.unpack(self) { act("{@path}/unpack") }

pub fn Thing.split(self, quantity: Int) -> Thing {
  id = create("{@path}/split", just("quantity", quantity))
  Thing { id, path: "/lots/{id}" }
}

pub fn Thing.merge(self, poured: Thing) -> ignorable Reply {
  act("{@path}/merge", just("lot_id", poured.id))
}

pub const discard_note: Str = "Weevils"

pub fn Thing.discard(self) {
  act("{@path}/discard", json.object().put("note", discard_note).finish())
}

// ## Clearances

pub fn Thing.show(self) -> Reply { warden().get(@path) }

// Returns "cleared", or else the cause of its exposure.
pub fn Thing.status(self) -> Text {
  shown = @show()
  if shown.json_at("clearance.is_cleared") == "true" { return "cleared" }
  shown.text_at("clearance.exposure_cause")
}

pub fn Thing.is_carrier(self) -> Bool { @show().json_at("clearance.is_carrier") == "true" }
pub fn Thing.sailing_trail(self) -> Text { @show().json_at("clearance.sailing_trail") }

// ## Checks, pests and treatments

pub const clear: Str = `{"result":"clear"}`
pub const pest: Str = `{"result":"pest"}`
pub const treatment: Str = `{"note":"Frozen"}`

// The path for a check that names the exposure which is shown now.
pub fn Thing.check_path(self) -> Text {
  "{@path}/checks?exposure_event={@show().int_at("clearance.exposure_event")}"
}

pub fn Thing.pass(self) { act("{@path}/checks", clear) }
pub fn Thing.treat(self) { act("{@path}/treat", treatment) }
pub fn clear_room(room: Int) { act("/rooms/{room}/checks", clear) }

// Reports a pest on whatever has that path. Returns how many lots and containers it exposed.
pub fn report_pest(path: Str) -> ignorable (Int, Int) {
  reply = act("{path}/checks", pest)
  (reply.int_at("exposed.lots"), reply.int_at("exposed.containers"))
}

// Reports a sighting in the place that has that path, and returns its event.
pub fn sight(path: Str) -> ignorable Int { act("{path}/sightings", "\{}").int_at("event") }

// ## Orders and boarding

pub fn order(sailing: Int, item: Int, quantity: Int, is_essential: Bool = false) {
  body = json.object().put("quantity", quantity).put("is_essential", is_essential).finish()
  expect warden().put("/sailings/{sailing}/order/{item}", body).status() == 204
}

pub const tally_fields: List<Text> = [
  "requested", "cleared", "awaiting_inspection", "missing", "surplus",
]

// The numbers on the first line of a sailing's order.
pub fn tally_of(sailing: Int) -> List<Int> {
  shown = warden().get("/sailings/{sailing}/order")
  tally_fields.map(field => shown.int_at("lines.0.{field}"))
}

pub fn Thing.allocate(self, sailing: Int) { act("{@path}/allocate", just("sailing_id", sailing)) }
pub fn Thing.board(self, sailing: Int) { act("{@path}/board", just("sailing_id", sailing)) }
pub fn Thing.unload(self, room: Int) { act("{@path}/unload", just("room_id", room)) }

pub fn Thing.boarding_refusal(self, sailing: Int) -> Text {
  refusal("{@path}/board", just("sailing_id", sailing))
}

// Each container's obstacle in a sailing's list, or "none".
pub fn obstacles(sailing: Int) -> List<Text> {
  page = json.parse(warden().get("/sailings/{sailing}/containers").body)
  page.at("items").items().map(bucket => bucket.at("obstacle").opt_text() else "none")
}

// ## Buckets that are ready to go

// Returns a sealed bucket in the clean room, and the 5 kg of rice that's in it.
pub fn Depot.cleared_bucket(self, label: Str) -> (Thing, Thing) {
  (bucket, lot) = (add_bucket(label, @lab), @receive(5, @lab))
  lot.pack(bucket)
  bucket.pass()
  bucket.seal()
  (bucket, lot)
}

// A cleared, sealed bucket in the clean room, and its lot, which is allocated to that sailing.
pub fn Depot.bucket_for(self, label: Str, sailing: Int) -> (Thing, Thing) {
  (bucket, lot) = @cleared_bucket(label)
  lot.allocate(sailing)
  (bucket, lot)
}

// A cleared bucket that has gone to the boat by way of that store.
pub fn Depot.boarded_bucket(self, label: Str, store: Int, sailing: Int) -> Thing {
  (bucket, _) = @bucket_for(label, sailing)
  bucket.move(store)
  bucket.board(sailing)
  bucket
}

// Splits a cleared sack in the clean room, and seals one part in a cleared bucket for that sailing.
// Returns the rest of the sack, the bucket and the part that's in it.
pub fn Depot.split_sack(self, sailing: Int) -> (Thing, Thing, Thing) {
  (sack, bucket) = (@receive(10, @lab), add_bucket("W", @lab))
  for thing in [sack, bucket] { thing.pass() }
  part = sack.split(4)
  part.allocate(sailing)
  part.pack(bucket)
  bucket.seal()
  (sack, bucket, part)
}

// ## Places

// A field of the room or the sailing that has that path, as JSON.
pub fn place_field(path: Str, field: Str) -> Text {
  (list, id) = path.cut_last('/')
  page = json.parse(warden().get(list).body)
  for place in page.at("items").items() {
    if place.at("id").int() == id?.to_int() { return place.at(field).json() }
  }

  panic("there's no such place")
}

pub fn is_infested(path: Str) -> Bool { place_field(path, "is_infested") == "true" }
pub fn is_suspect(path: Str) -> Bool { place_field(path, "is_suspect") == "true" }

// Every entry among the places to check, in order, as JSON.
pub fn place_entries(page_size: Int = 2) -> List<Text> { read_pages("/places-to-check", page_size) }

// The path of each place to check, and whether it's urgent.
pub fn places_to_check() -> List<(Text, Bool)> {
  place_entries().map(entry => {
    place = json.parse(entry)
    ("/{place.at("kind").text()}s/{place.at("id").int()}", place.at("is_urgent").bool())
  })
}

// ## The reinspection list

// The path and the priority of everything on the reinspection list, in order.
pub fn reinspection_jobs(page_size: Int = 2) -> List<(Text, Text)> {
  read_pages("/reinspections", page_size).map(entry => {
    job = json.parse(entry)
    ("/{job.at("kind").text()}s/{job.at("id").int()}", job.at("priority").text())
  })
}

pub fn reinspections() -> List<Text> { reinspection_jobs().map(((path, _)) => copy path) }

// Whether each entry on the reinspection list is a carrier.
pub fn listed_carriers() -> List<Bool> {
  page = json.parse(warden().get("/reinspections").body)
  page.at("items").items().map(job => job.at("is_carrier").bool())
}

// ## The journal

// The action of each event that passes the filter, in order.
pub fn actions(filter: Str = "") -> List<Text> {
  page = json.parse(warden().get("/events?{filter}").body)
  page.at("items").items().map(event => event.at("action").text())
}

pub fn latest_event() -> Int {
  test_db.rows("select max(id) from event")[0][0]?.to_int() else panic("nothing has happened")
}
