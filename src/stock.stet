// Loads and saves the values that the rules work on.
import error
import server/db { Tx }
import server/row
import ./access { LotId, RoomId }
import ./rules/lot { Lot }
import ./rules/room { Room }

pub fn find_room(edit tx: Tx, id: RoomId) -> Room {
  tx.find<Room>(access.rooms(), id) else fail error.not_found("there's no such room")
}

pub fn find_lot(edit tx: Tx, id: LotId) -> Lot {
  tx.find<Lot>(access.lots(), id) else fail error.not_found("there's no such lot")
}

pub fn new_lot_id(edit tx: Tx) -> LotId {
  row.required(tx.execute_one<LotId>("select nextval('lot_id_seq')"))
}
