// What a check means for everything that has been through a place, or in contact with a pest. These
// statements change any number of clearances at once. `Clearance` says what trails and contacts
// are.
import sql { Row }
import server/db { Tx }
import ./access { Containers, Lots, RoomId, SailingId }
import ./journal { EventId, Turn }
import ./rules/clearance { Clearance }
import ./rules/pest { Pest }

pub data Exposed { lots: Int = 0, containers: Int = 0 }

type LotRows = sql.Writable<Lots, sql.Everyone>
type ContainerRows = sql.Writable<Containers, sql.Everyone>

// The pest may have been in each of its places at any time since that place's last clear check.
pub fn trace(edit tx: Tx, turn: Turn, pest: Pest) -> Exposed {
  var exposed = Exposed {}
  if pest.room is some(room) {
    tx.must_change(
      "update {access.rooms()} set is_infested = true, pest_event = {turn.now} where id = {room}"
    )
    exposed.add_lots(edit tx, turn, access.lots().where("trail @> array[{room}::bigint]"))
    exposed.add_containers(
      edit tx,
      turn,
      access.containers().where("trail @> array[{room}::bigint]"),
    )
  }

  for sailing in pest.sailings {
    tx.must_change(
      "update {access.sailings()} set is_infested = true, pest_event = {turn.now} where id = {sailing}"
    )
    lots = access.lots().where("sailing_trail @> array[{sailing}::bigint]")
    containers = access.containers().where("sailing_trail @> array[{sailing}::bigint]")
    exposed.add_lots(edit tx, turn, lots)
    exposed.add_containers(edit tx, turn, containers)

    // What has been checked on the island has no trail, but stands beside the rest of the cargo.
    exposed.add_loads(edit tx, turn, access.containers().where("sailing_id = {sailing}"))
  }

  if not pest.origins.is_empty() {
    reached = contacts_from(pest.origins)
    loose =
      access.lots().where("container_id is null and contact in (select id from {reached} found)")
    containers = access.containers().where("contact in (select id from {reached} found)")
    exposed.add_lots(edit tx, turn, loose)
    exposed.add_loads(edit tx, turn, containers)
  }

  exposed
}

data Contact is Row { id: EventId }

// Those origins, and every packing that a pest could have passed to from them.
fn contacts_from(origins: [EventId]) -> sql.Rows<Contact> {
  """
    with recursive reached (id) as (
      select unnest({origins}::bigint[])
      union
      select unnest(array(select later from {access.contact_links()} where earlier = reached.id))
      from reached)
    select id from reached
    """
}

// Exposes those containers and all that's in them.
fn Exposed.add_loads(edit self, edit tx: Tx, turn: Turn, containers: ContainerRows) {
  packed = access.lots().where("container_id in (select container.id from {containers})")
  @add_lots(edit tx, turn, packed)
  @add_containers(edit tx, turn, containers)
}

// This and the next skip what the pest has already reached in another way, so each is counted once.
fn Exposed.add_lots(edit self, edit tx: Tx, turn: Turn, lots: LotRows) {
  @lots += tx.execute_and_count("""
    update {lots} set exposure = {turn.now}, cause = 'pest', inspection = null
    where exposure <> {turn.now}
    """)
}

fn Exposed.add_containers(edit self, edit tx: Tx, turn: Turn, containers: ContainerRows) {
  @containers += tx.execute_and_count("""
    update {containers} set exposure = {turn.now}, cause = 'pest', inspection = null
    where exposure <> {turn.now}
    """)
}

// Records that this turn's packing passes on whatever the lot or the container carried before it.
// Rooms and boats are few, but a trail of contacts would grow with each lot that used a bucket.
pub fn link_contacts(edit tx: Tx, turn: Turn, lot: Clearance, container: Clearance) {
  for earlier in Set.of([lot.contact, container.contact]) {
    tx.execute(
      "insert into {access.contact_links()} (earlier, later) values ({earlier}, {turn.now})"
    )
  }
}

// A later pest can't have reached what has already left. This clears no goods.
pub fn room_is_clear(edit tx: Tx, turn: Turn, room: RoomId) {
  tx.must_change("""
    update {access.rooms()} set is_infested = false, last_clear_check = {turn.now}
    where id = {room}
    """)

  tx.execute("""
    update {access.containers()} set trail = array_remove(trail, {room}::bigint)
    where trail @> array[{room}::bigint] and room_id is distinct from {room}
    """)

  tx.execute("""
    update {access.lots()} set trail = array_remove(trail, {room}::bigint)
    where trail @> array[{room}::bigint] and room_id is distinct from {room}
      and not exists (
        select 1 from {access.containers()}
        where container.id = lot.container_id and container.room_id = {room})
    """)
}

// The same, for a boat that hasn't departed.
pub fn boat_is_clear(edit tx: Tx, turn: Turn, sailing: SailingId) {
  tx.must_change("""
    update {access.sailings()} set is_infested = false, last_clear_check = {turn.now}
    where id = {sailing}
    """)

  tx.execute("""
    update {access.containers()} set sailing_trail = array_remove(sailing_trail, {sailing}::bigint)
    where sailing_trail @> array[{sailing}::bigint] and sailing_id is distinct from {sailing}
    """)

  tx.execute("""
    update {access.lots()} set sailing_trail = array_remove(sailing_trail, {sailing}::bigint)
    where sailing_trail @> array[{sailing}::bigint]
      and not exists (
        select 1 from {access.containers()}
        where container.id = lot.container_id and container.sailing_id = {sailing})
    """)
}
