// Loads and saves the values that the rules work on.
import error
import server/db { Tx }
import server/row
import ./access { ContainerId, LotId, RoomId, SailingId }
import ./rules/container { Container }
import ./rules/load { Load }
import ./rules/lot { Discarded, Lot }
import ./rules/room { Room }
import ./rules/suspects { Suspects }

pub fn find_room(edit tx: Tx, id: RoomId) -> Room {
  tx.find<Room>(access.rooms(), id) else fail error.not_found("there's no such room")
}

pub fn find_suspects(edit tx: Tx) -> Suspects {
  Suspects {
    rooms: Set.of(tx.all<RoomId>("select id from {access.rooms()} where is_suspect")),
    sailings: Set.of(tx.all<SailingId>("select id from {access.sailings()} where is_suspect")),
  }
}

pub fn has_carrier_in(edit tx: Tx, room: RoomId) -> Bool {
  found = tx.one<Int>("""
    select id from {access.lots()} where room_id = {room} and is_carrier
    union all
    select id from {access.containers()} where room_id = {room} and is_carrier
    limit 1
    """)

  found is not none
}

pub fn has_carrier_aboard(edit tx: Tx, sailing: SailingId) -> Bool {
  aboard = access.containers().where("sailing_id = {sailing}")
  tx.one<Int>("select id from {aboard} where is_carrier limit 1") is not none
}

pub fn find_lot(edit tx: Tx, id: LotId) -> Lot {
  tx.find<Lot>(access.lots(), id) else fail error.not_found("there's no such lot")
}

pub fn find_discarded(edit tx: Tx, id: LotId) -> Discarded? {
  tx.one<Discarded>("select * from {access.discarded_lots()} discarded where id = {id}")
}

pub fn find_container(edit tx: Tx, id: ContainerId) -> Container {
  tx.find<Container>(access.containers(), id) else fail error.not_found("there's no such container")
}

pub fn find_load(edit tx: Tx, id: ContainerId) -> Load {
  container = find_container(edit tx, id)
  lots = tx.all<Lot>("select * from {access.lots()} where container_id = {id} order by id")
  Load(container, lots)
}

pub fn with_lots(edit tx: Tx, containers: [Container]) -> List<Load> {
  ids = containers.map(container => container.id)
  lots = tx.all<Lot>("select * from {access.lots()} where container_id = any({ids}) order by id")
  var packed_in = lots.group_by(lot => lot.container_id)
  containers.map(container => Load(container, packed_in.swap_remove(container.id) else []))
}

pub fn save_load(edit tx: Tx, before: Load, after: Load) {
  require before.lots.size == after.lots.size

  tx.save(access.containers(), before.container, after.container)
  for i, lot in after.lots { tx.save(access.lots(), before.lots[i], lot) }
}

// Takes it out of stock, whether it was thrown out or poured into another.
pub fn remove_lot(edit tx: Tx, id: LotId) {
  tx.must_change("update {access.lots()} set is_discarded = true where id = {id}")
}

pub fn new_container_id(edit tx: Tx) -> ContainerId {
  row.required(tx.execute_one<ContainerId>("select nextval('container_id_seq')"))
}

pub fn new_lot_id(edit tx: Tx) -> LotId {
  row.required(tx.execute_one<LotId>("select nextval('lot_id_seq')"))
}
