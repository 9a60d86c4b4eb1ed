// Exposes the goods and containers that a pest may have reached. These statements change any number
// of clearances at once. `Clearance` explains trails and contacts.
import sql
import server/db { Tx }
import ./access { Containers, Lots, RoomId, SailingId }
import ./contacts
import ./journal { EventId, Turn }
import ./marking
import ./rules/clearance { Clearance }
import ./rules/pest { Pest }

pub data Exposed { lots: Int = 0, containers: Int = 0 }

fn Exposed.plus(self, more: Exposed) -> Exposed {
  Exposed { lots: @lots + more.lots, containers: @containers + more.containers }
}

// Does all that a pest report calls for, and counts what that exposed.
pub fn follow(edit tx: Tx, turn: Turn, pest: Pest) -> Exposed {
  var exposed = Exposed {}
  if pest.room is some(room) {
    marking.make_room_infested(edit tx, turn, room)
    exposed = exposed.plus(expose_by_room(edit tx, turn, room))
  }

  for sailing in pest.sailings {
    marking.make_boat_infested(edit tx, turn, sailing)
    exposed = exposed.plus(expose_by_boat(edit tx, turn, sailing))
  }

  if not pest.suspect_rooms.is_empty() {
    for room in pest.suspect_rooms { marking.make_room_suspect(edit tx, turn, room) }
    exposed = exposed.plus(expose_sailed_cargo(edit tx, turn, pest.suspect_rooms.keys()))
  }

  if not pest.origins.is_empty() {
    exposed = exposed.plus(expose_by_contact(edit tx, turn, pest.origins))
    for boat in contacts.boats_reached_from(edit tx, pest.origins) {
      if not pest.sailings.has(boat) { marking.make_boat_suspect(edit tx, turn, boat) }
    }
  }

  mark_carriers(edit tx, pest)
  exposed
}

// Call this once something with that clearance has been moved or unloaded into a room. A carrier
// infests it, but can't have reached what has already left.
pub fn note_arrival(edit tx: Tx, turn: Turn, arrived: Clearance, room: RoomId) {
  if not arrived.is_carrier { return }
  marking.make_room_infested(edit tx, turn, room)
  expose_lots(edit tx, turn, access.lots().where("room_id = {room}"))
  expose_loads(edit tx, turn, access.containers().where("room_id = {room}"))
}

// This comes last, since a carrier has to have been exposed.
fn mark_carriers(edit tx: Tx, pest: Pest) {
  if pest.lot is some(id) {
    tx.must_change("update {access.lots()} set is_carrier = true where id = {id}")
  }

  if pest.container is some(id) {
    tx.must_change("update {access.containers()} set is_carrier = true where id = {id}")
    tx.execute("update {access.lots()} set is_carrier = true where container_id = {id}")
  }
}

// ## The ways that a pest spreads

// The pest may have been there at any time since the room's last clear check.
fn expose_by_room(edit tx: Tx, turn: Turn, room: RoomId) -> Exposed {
  lots = access.lots().where("trail @> array[{room}::bigint]")
  containers = access.containers().where("trail @> array[{room}::bigint]")
  expose_lots(edit tx, turn, lots).plus(expose_containers(edit tx, turn, containers))
}

fn expose_by_boat(edit tx: Tx, turn: Turn, sailing: SailingId) -> Exposed {
  lots = access.lots().where("sailing_trail @> array[{sailing}::bigint]")
  containers = access.containers().where("sailing_trail @> array[{sailing}::bigint]")
  by_trail = expose_lots(edit tx, turn, lots).plus(expose_containers(edit tx, turn, containers))

  // What has been checked on the island has no trail, but stands beside the rest of the cargo.
  by_trail.plus(expose_loads(edit tx, turn, access.containers().where("sailing_id = {sailing}")))
}

// A suspect room holds what has been there, but it's too late to hold what has sailed.
fn expose_sailed_cargo(edit tx: Tx, turn: Turn, suspect_rooms: [RoomId]) -> Exposed {
  sailed = access.containers().where("state = 'sailed'")
  expose_loads(edit tx, turn, sailed.where("trail && {suspect_rooms}::bigint[]"))
}

fn expose_by_contact(edit tx: Tx, turn: Turn, origins: [EventId]) -> Exposed {
  reached = contacts.reached_from(origins)
  loose = access.lots().where("container_id is null")
  lots = loose.where("contact in (select id from {reached} found)")
  containers = access.containers().where("contact in (select id from {reached} found)")
  expose_lots(edit tx, turn, lots).plus(expose_loads(edit tx, turn, containers))
}

// ## Exposing rows

type LotRows = sql.Writable<Lots, sql.Everyone>
type ContainerRows = sql.Writable<Containers, sql.Everyone>

// Exposes those containers and all that's in them.
fn expose_loads(edit tx: Tx, turn: Turn, containers: ContainerRows) -> ignorable Exposed {
  packed = access.lots().where("container_id in (select container.id from {containers})")
  expose_lots(edit tx, turn, packed).plus(expose_containers(edit tx, turn, containers))
}

// This and the next skip what the pest has already reached in another way, so each is counted once.
fn expose_lots(edit tx: Tx, turn: Turn, lots: LotRows) -> ignorable Exposed {
  count = tx.execute_and_count("""
    update {lots} set exposure = {turn.now}, cause = 'pest', inspection = null
    where exposure <> {turn.now}
    """)

  Exposed { lots: count }
}

fn expose_containers(edit tx: Tx, turn: Turn, containers: ContainerRows) -> Exposed {
  count = tx.execute_and_count("""
    update {containers} set exposure = {turn.now}, cause = 'pest', inspection = null
    where exposure <> {turn.now}
    """)

  Exposed { containers: count }
}
