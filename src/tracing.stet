// Exposes the goods and containers that a pest may have reached. These statements change any number
// of clearances at once. `Clearance` explains trails and contacts.
import sql
import server/db { Tx }
import ./access { Containers, Lots, RoomId, SailingId }
import ./contacts
import ./journal { EventId, Turn }
import ./marking
import ./rules/clearance { Clearance }
import ./rules/pest { Pest }

pub data Exposed { lots: Int = 0, containers: Int = 0 }

type LotRows = sql.Writable<Lots, sql.Everyone>
type ContainerRows = sql.Writable<Containers, sql.Everyone>

pub fn expose(edit tx: Tx, turn: Turn, pest: Pest) -> Exposed {
  var exposed = Exposed {}
  if pest.room is some(room) { exposed.infest_room(edit tx, turn, room) }
  for sailing in pest.sailings { exposed.infest_boat(edit tx, turn, sailing) }
  if not pest.suspect_rooms.is_empty() {
    exposed.suspect_rooms(edit tx, turn, pest.suspect_rooms.keys())
  }

  if not pest.origins.is_empty() {
    exposed.add_contacts(edit tx, turn, pest.origins)
    for boat in contacts.boats_reached_from(edit tx, pest.origins) {
      if not pest.sailings.has(boat) { marking.make_boat_suspect(edit tx, turn, boat) }
    }
  }

  mark_carriers(edit tx, pest)
  exposed
}

// This comes last, since a carrier has to have been exposed.
fn mark_carriers(edit tx: Tx, pest: Pest) {
  if pest.lot is some(id) {
    tx.must_change("update {access.lots()} set is_carrier = true where id = {id}")
  }

  if pest.container is some(id) {
    tx.must_change("update {access.containers()} set is_carrier = true where id = {id}")
    tx.execute("update {access.lots()} set is_carrier = true where container_id = {id}")
  }
}

// The pest may have been there at any time since the room's last clear check.
fn Exposed.infest_room(edit self, edit tx: Tx, turn: Turn, room: RoomId) {
  marking.make_room_infested(edit tx, turn, room)
  @add_lots(edit tx, turn, access.lots().where("trail @> array[{room}::bigint]"))
  @add_containers(edit tx, turn, access.containers().where("trail @> array[{room}::bigint]"))
}

// Call this once something with that clearance has been moved or unloaded into a room. A carrier
// infests it, but can't have reached what has already left.
pub fn note_arrival(edit tx: Tx, turn: Turn, arrived: Clearance, room: RoomId) {
  if not arrived.is_carrier { return }
  marking.make_room_infested(edit tx, turn, room)
  var exposed = Exposed {}
  exposed.add_lots(edit tx, turn, access.lots().where("room_id = {room}"))
  exposed.add_loads(edit tx, turn, access.containers().where("room_id = {room}"))
}

fn Exposed.infest_boat(edit self, edit tx: Tx, turn: Turn, sailing: SailingId) {
  marking.make_boat_infested(edit tx, turn, sailing)
  lots = access.lots().where("sailing_trail @> array[{sailing}::bigint]")
  containers = access.containers().where("sailing_trail @> array[{sailing}::bigint]")
  @add_lots(edit tx, turn, lots)
  @add_containers(edit tx, turn, containers)

  // What has been checked on the island has no trail, but stands beside the rest of the cargo.
  @add_loads(edit tx, turn, access.containers().where("sailing_id = {sailing}"))
}

// A suspect room holds what has been there, but it's too late to hold what has sailed.
fn Exposed.suspect_rooms(edit self, edit tx: Tx, turn: Turn, rooms: [RoomId]) {
  for room in rooms { marking.make_room_suspect(edit tx, turn, room) }
  sailed = access.containers().where("state = 'sailed'")
  @add_loads(edit tx, turn, sailed.where("trail && {rooms}::bigint[]"))
}

fn Exposed.add_contacts(edit self, edit tx: Tx, turn: Turn, origins: [EventId]) {
  reached = contacts.reached_from(origins)
  loose = access.lots().where("container_id is null")
  containers = access.containers().where("contact in (select id from {reached} found)")
  @add_lots(edit tx, turn, loose.where("contact in (select id from {reached} found)"))
  @add_loads(edit tx, turn, containers)
}

// Exposes those containers and all that's in them.
fn Exposed.add_loads(edit self, edit tx: Tx, turn: Turn, containers: ContainerRows) {
  packed = access.lots().where("container_id in (select container.id from {containers})")
  @add_lots(edit tx, turn, packed)
  @add_containers(edit tx, turn, containers)
}

// This and the next skip what the pest has already reached in another way, so each is counted once.
fn Exposed.add_lots(edit self, edit tx: Tx, turn: Turn, lots: LotRows) {
  @lots += tx.execute_and_count("""
    update {lots} set exposure = {turn.now}, cause = 'pest', inspection = null
    where exposure <> {turn.now}
    """)
}

fn Exposed.add_containers(edit self, edit tx: Tx, turn: Turn, containers: ContainerRows) {
  @containers += tx.execute_and_count("""
    update {containers} set exposure = {turn.now}, cause = 'pest', inspection = null
    where exposure <> {turn.now}
    """)
}
