// What a room's check means for everything that has been through it. These statements change any
// number of trails at once. `Clearance.trail` says what a trail is.
import sql
import server/db { Tx }
import ./access { Containers, Lots, RoomId, SailingId }
import ./journal { Turn }

pub data Exposed { lots: Int = 0, containers: Int = 0 }

// The pest may have been there at any time since the room's last clear check.
pub fn pest_in_room(edit tx: Tx, turn: Turn, room: RoomId) -> Exposed {
  tx.must_change("update {access.rooms()} set is_infested = true where id = {room}")
  expose(
    edit tx,
    turn,
    access.lots().where("trail @> array[{room}::bigint]"),
    access.containers().where("trail @> array[{room}::bigint]"),
  )
}

// A pest has turned up in a container on the boat or on the island, beside the rest of the cargo.
pub fn pest_in_cargo(edit tx: Tx, turn: Turn, sailing: SailingId) -> Exposed {
  cargo = access.containers().where("sailing_id = {sailing}")
  expose(
    edit tx,
    turn,
    access.lots().where("container_id in (select container.id from {cargo})"),
    cargo,
  )
}

fn expose(
  edit tx: Tx,
  turn: Turn,
  lots: sql.Writable<Lots, sql.Everyone>,
  containers: sql.Writable<Containers, sql.Everyone>,
) -> Exposed {
  Exposed {
    lots: tx.execute_and_count(
      "update {lots} set exposure = {turn.now}, cause = 'pest', inspection = null"
    ),
    containers: tx.execute_and_count(
      "update {containers} set exposure = {turn.now}, cause = 'pest', inspection = null"
    ),
  }
}

// A later pest can't have reached what has already left. This clears no goods.
pub fn room_is_clear(edit tx: Tx, turn: Turn, room: RoomId) {
  tx.must_change("""
    update {access.rooms()} set is_infested = false, last_clear_check = {turn.now}
    where id = {room}
    """)

  tx.execute("""
    update {access.containers()} set trail = array_remove(trail, {room}::bigint)
    where trail @> array[{room}::bigint] and room_id is distinct from {room}
    """)

  tx.execute("""
    update {access.lots()} set trail = array_remove(trail, {room}::bigint)
    where trail @> array[{room}::bigint] and room_id is distinct from {room}
      and not exists (
        select 1 from {access.containers()}
        where container.id = lot.container_id and container.room_id = {room})
    """)
}
