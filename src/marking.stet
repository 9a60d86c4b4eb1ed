// Marks rooms and boats as suspect or infested, and reopens them. Nothing here exposes or clears
// any goods.
import server/db { Tx }
import ./access { RoomId, SailingId }
import ./journal { Turn }

pub fn make_room_suspect(edit tx: Tx, turn: Turn, room: RoomId) {
  tx.must_change("""
    update {access.rooms()} set is_suspect = true, pest_event = {turn.now} where id = {room}
    """)
}

pub fn make_boat_suspect(edit tx: Tx, turn: Turn, sailing: SailingId) {
  tx.must_change("""
    update {access.sailings()} set is_suspect = true, pest_event = {turn.now} where id = {sailing}
    """)
}

pub fn make_room_infested(edit tx: Tx, turn: Turn, room: RoomId) {
  tx.must_change("""
    update {access.rooms()} set is_infested = true, pest_event = {turn.now} where id = {room}
    """)
}

pub fn make_boat_infested(edit tx: Tx, turn: Turn, sailing: SailingId) {
  tx.must_change("""
    update {access.sailings()} set is_infested = true, pest_event = {turn.now} where id = {sailing}
    """)
}

// Records a clear check. A later pest can't have reached what has already left the room, so this
// also takes the room off those things' trails.
pub fn reopen_room(edit tx: Tx, turn: Turn, room: RoomId) {
  tx.must_change("""
    update {access.rooms()}
    set is_infested = false, is_suspect = false, last_clear_check = {turn.now}
    where id = {room}
    """)

  tx.execute("""
    update {access.containers()} set trail = array_remove(trail, {room}::bigint)
    where trail @> array[{room}::bigint] and room_id is distinct from {room}
    """)

  tx.execute("""
    update {access.lots()} set trail = array_remove(trail, {room}::bigint)
    where trail @> array[{room}::bigint] and room_id is distinct from {room}
      and not exists (
        select 1 from {access.containers()}
        where container.id = lot.container_id and container.room_id = {room})
    """)
}

// The same, for a boat that hasn't departed.
pub fn reopen_boat(edit tx: Tx, turn: Turn, sailing: SailingId) {
  tx.must_change("""
    update {access.sailings()}
    set is_infested = false, is_suspect = false, last_clear_check = {turn.now}
    where id = {sailing}
    """)

  tx.execute("""
    update {access.containers()} set sailing_trail = array_remove(sailing_trail, {sailing}::bigint)
    where sailing_trail @> array[{sailing}::bigint] and sailing_id is distinct from {sailing}
    """)

  tx.execute("""
    update {access.lots()} set sailing_trail = array_remove(sailing_trail, {sailing}::bigint)
    where sailing_trail @> array[{sailing}::bigint]
      and not exists (
        select 1 from {access.containers()}
        where container.id = lot.container_id and container.sailing_id = {sailing})
    """)
}
