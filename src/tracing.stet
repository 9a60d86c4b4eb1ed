// What a check means for everything that has been through a place, or in contact with a pest. These
// statements change any number of clearances at once. `Clearance` explains trails and contacts.
import sql { Row }
import server/db { Tx }
import ./access { Containers, Lots, RoomId, SailingId }
import ./journal { EventId, Turn }
import ./rules/clearance { Clearance }
import ./rules/pest { Pest }
import ./stock

pub data Exposed { lots: Int = 0, containers: Int = 0 }

type LotRows = sql.Writable<Lots, sql.Everyone>
type ContainerRows = sql.Writable<Containers, sql.Everyone>

pub fn expose(edit tx: Tx, turn: Turn, pest: Pest) -> Exposed {
  var exposed = Exposed {}
  if pest.room is some(room) { exposed.infest_room(edit tx, turn, room) }
  for sailing in pest.sailings { exposed.infest_boat(edit tx, turn, sailing) }
  if not pest.suspect_rooms.is_empty() {
    exposed.suspect_rooms(edit tx, turn, pest.suspect_rooms.keys())
  }

  if not pest.origins.is_empty() {
    exposed.add_contacts(edit tx, turn, pest.origins)
    for boat in boats_of_contacts(edit tx, pest.origins) {
      if not pest.sailings.has(boat) { suspect_boat(edit tx, turn, boat) }
    }
  }

  mark_carriers(edit tx, pest)
  exposed
}

// This comes last, since a carrier has to have been exposed.
fn mark_carriers(edit tx: Tx, pest: Pest) {
  if pest.lot is some(id) {
    tx.must_change("update {access.lots()} set is_carrier = true where id = {id}")
  }

  if pest.container is some(id) {
    tx.must_change("update {access.containers()} set is_carrier = true where id = {id}")
    tx.execute("update {access.lots()} set is_carrier = true where container_id = {id}")
  }
}

// The pest may have been there at any time since the room's last clear check.
fn Exposed.infest_room(edit self, edit tx: Tx, turn: Turn, room: RoomId) {
  mark_infested(edit tx, turn, room)
  @add_lots(edit tx, turn, access.lots().where("trail @> array[{room}::bigint]"))
  @add_containers(edit tx, turn, access.containers().where("trail @> array[{room}::bigint]"))
}

// Call this once something with that clearance has been moved or unloaded into a room. A carrier
// infests it, but can't have reached what has already left.
pub fn note_arrival(edit tx: Tx, turn: Turn, arrived: Clearance, room: RoomId) {
  if not arrived.is_carrier { return }
  mark_infested(edit tx, turn, room)
  var exposed = Exposed {}
  exposed.add_lots(edit tx, turn, access.lots().where("room_id = {room}"))
  exposed.add_loads(edit tx, turn, access.containers().where("room_id = {room}"))
}

fn mark_infested(edit tx: Tx, turn: Turn, room: RoomId) {
  tx.must_change("""
    update {access.rooms()} set is_infested = true, pest_event = {turn.now} where id = {room}
    """)
}

fn Exposed.infest_boat(edit self, edit tx: Tx, turn: Turn, sailing: SailingId) {
  tx.must_change("""
    update {access.sailings()} set is_infested = true, pest_event = {turn.now} where id = {sailing}
    """)

  lots = access.lots().where("sailing_trail @> array[{sailing}::bigint]")
  containers = access.containers().where("sailing_trail @> array[{sailing}::bigint]")
  @add_lots(edit tx, turn, lots)
  @add_containers(edit tx, turn, containers)

  // What has been checked on the island has no trail, but stands beside the rest of the cargo.
  @add_loads(edit tx, turn, access.containers().where("sailing_id = {sailing}"))
}

// A suspect room holds what has been there, but it's too late to hold what has sailed.
fn Exposed.suspect_rooms(edit self, edit tx: Tx, turn: Turn, rooms: [RoomId]) {
  for room in rooms { suspect_room(edit tx, turn, room) }
  sailed = access.containers().where("state = 'sailed'")
  @add_loads(edit tx, turn, sailed.where("trail && {rooms}::bigint[]"))
}

fn Exposed.add_contacts(edit self, edit tx: Tx, turn: Turn, origins: [EventId]) {
  reached = contacts_from(origins)
  loose = access.lots().where("container_id is null")
  containers = access.containers().where("contact in (select id from {reached} found)")
  @add_lots(edit tx, turn, loose.where("contact in (select id from {reached} found)"))
  @add_loads(edit tx, turn, containers)
}

// The boats, still in port, on the sailing trail of anything that those origins reach, even if it
// has been thrown out since. A packed lot has its container's trail. The arrays have Postgres look
// up each contact by an index, and keep its guesses small, as below. A plain join can run out of
// time on tables that have no statistics.
fn boats_of_contacts(edit tx: Tx, origins: [EventId]) -> List<SailingId> {
  tx.all<SailingId>("""
    select id from {access.sailings()} where not has_departed and id = any(array(
      select distinct unnest(array(
        select unnest(sailing_trail) from {access.containers()} where contact = found.id
        union all
        select unnest(sailing_trail) from {access.lots()}
        where container_id is null and contact = found.id
        union all
        select unnest(sailings) from {stock.discarded_lots()} discarded
        where container_id is null and contact = found.id))
      from unnest(array(select id from {contacts_from(origins)} reached)) found (id)))
    """)
}

data Contact is Row { id: EventId }

// Those origins, any that they were merged from, and every packing or merge that a pest could have
// passed to from them. The array between the two walks keeps Postgres from multiplying its guesses
// at their sizes, and then spending most of a second compiling each statement.
fn contacts_from(origins: [EventId]) -> sql.Rows<Contact> {
  """
    with recursive source (id) as (
      select unnest({origins}::bigint[])
      union
      select unnest(array(select earlier from {access.origin_links()} where later = source.id))
      from source),
    reached (id) as (
      select unnest(array(select id from source))
      union
      select unnest(array(select later from {access.contact_links()} where earlier = reached.id))
      from reached)
    select id from reached
    """
}

// Exposes those containers and all that's in them.
fn Exposed.add_loads(edit self, edit tx: Tx, turn: Turn, containers: ContainerRows) {
  packed = access.lots().where("container_id in (select container.id from {containers})")
  @add_lots(edit tx, turn, packed)
  @add_containers(edit tx, turn, containers)
}

// This and the next skip what the pest has already reached in another way, so each is counted once.
fn Exposed.add_lots(edit self, edit tx: Tx, turn: Turn, lots: LotRows) {
  @lots += tx.execute_and_count("""
    update {lots} set exposure = {turn.now}, cause = 'pest', inspection = null
    where exposure <> {turn.now}
    """)
}

fn Exposed.add_containers(edit self, edit tx: Tx, turn: Turn, containers: ContainerRows) {
  @containers += tx.execute_and_count("""
    update {containers} set exposure = {turn.now}, cause = 'pest', inspection = null
    where exposure <> {turn.now}
    """)
}

// Records that this turn passes on whatever the lot, or what it was put into, carried before it.
// Rooms and boats are few, but a trail of contacts would grow with each lot that used a bucket.
pub fn link_contacts(edit tx: Tx, turn: Turn, lot: Clearance, into: Clearance) {
  for earlier in Set.of([lot.contact, into.contact]) {
    tx.execute(
      "insert into {access.contact_links()} (earlier, later) values ({earlier}, {turn.now})"
    )
  }
}

// A merge is a contact, and also the new origin of the lot, which leads back to both of the old.
pub fn link_merge(edit tx: Tx, turn: Turn, poured: Clearance, into: Clearance) {
  link_contacts(edit tx, turn, poured, into)
  for earlier in Set.of([poured.origin, into.origin]) {
    tx.execute(
      "insert into {access.origin_links()} (earlier, later) values ({earlier}, {turn.now})"
    )
  }
}

// This exposes nothing.
pub fn suspect_room(edit tx: Tx, turn: Turn, room: RoomId) {
  tx.must_change("""
    update {access.rooms()} set is_suspect = true, pest_event = {turn.now} where id = {room}
    """)
}

pub fn suspect_boat(edit tx: Tx, turn: Turn, sailing: SailingId) {
  tx.must_change("""
    update {access.sailings()} set is_suspect = true, pest_event = {turn.now} where id = {sailing}
    """)
}

// A later pest can't have reached what has already left. This clears no goods.
pub fn room_is_clear(edit tx: Tx, turn: Turn, room: RoomId) {
  tx.must_change("""
    update {access.rooms()}
    set is_infested = false, is_suspect = false, last_clear_check = {turn.now}
    where id = {room}
    """)

  tx.execute("""
    update {access.containers()} set trail = array_remove(trail, {room}::bigint)
    where trail @> array[{room}::bigint] and room_id is distinct from {room}
    """)

  tx.execute("""
    update {access.lots()} set trail = array_remove(trail, {room}::bigint)
    where trail @> array[{room}::bigint] and room_id is distinct from {room}
      and not exists (
        select 1 from {access.containers()}
        where container.id = lot.container_id and container.room_id = {room})
    """)
}

// The same, for a boat that hasn't departed.
pub fn boat_is_clear(edit tx: Tx, turn: Turn, sailing: SailingId) {
  tx.must_change("""
    update {access.sailings()}
    set is_infested = false, is_suspect = false, last_clear_check = {turn.now}
    where id = {sailing}
    """)

  tx.execute("""
    update {access.containers()} set sailing_trail = array_remove(sailing_trail, {sailing}::bigint)
    where sailing_trail @> array[{sailing}::bigint] and sailing_id is distinct from {sailing}
    """)

  tx.execute("""
    update {access.lots()} set sailing_trail = array_remove(sailing_trail, {sailing}::bigint)
    where sailing_trail @> array[{sailing}::bigint]
      and not exists (
        select 1 from {access.containers()}
        where container.id = lot.container_id and container.sailing_id = {sailing})
    """)
}
