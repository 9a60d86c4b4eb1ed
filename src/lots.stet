// The routes by which packers record what happens to goods.
import json { Json }
import server/db { Page, Tx }
import server/http { Created, SignedIn }
import server/verbs { Verbs }
import ./access { Caller, ContainerId, ItemId, LotId, Packer, RoomId, SailingId }
import ./contacts
import ./inputs { Paging, Quantity, Reason, ToRoom }
import ./items
import ./journal { Action, Entry, Recorded }
import ./rules/clearance { Clearance }
import ./rules/load { Load }
import ./rules/lot { Lot }
import ./rules/refusal { Refusal }
import ./stock
import ./tracing
import ./views { LotView }

pub fn add_routes(edit router: http.Router<Caller>) {
  router.read("GET /lots", list_lots)
  router.query("GET /lots/:id", show_lot)
  router.change("POST /lots", receive)
  router.change("POST /lots/:id/move", move)
  router.change("POST /lots/:id/pack", pack)
  router.change("POST /lots/:id/unpack", unpack)
  router.change("POST /lots/:id/split", split)
  router.change("POST /lots/:id/merge", merge)
  router.change("POST /lots/:id/discard", discard)
}

data Filter is http.Query {
  item_id: ItemId? = none,
  room_id: RoomId? = none,
  sailing_id: SailingId? = none,
  is_cleared: Bool? = none,
}

fn list_lots(_: SignedIn<Caller>, filter: Filter, paging: Paging) -> Page<LotView> {
  var rows = access.lots()
  if filter.item_id is some(id) { rows = rows.where("item_id = {id}") }
  if filter.room_id is some(id) { rows = rows.where("room_id = {id}") }
  if filter.sailing_id is some(id) { rows = rows.where("sailing_id = {id}") }
  if filter.is_cleared is some(wanted) { rows = rows.where("is_cleared = {wanted}") }
  page = db.page<Lot>(rows, "id", paging.page())
  Page { items: page.items.map(views.of_lot), next: page.next }
}

fn show_lot(_: SignedIn<Caller>, edit tx: Tx, id: LotId) -> LotView {
  views.of_lot(stock.find_lot(edit tx, id))
}

pub fn entry(action: Action, lot: Lot) -> Entry {
  Entry {
    action,
    lot_id: lot.id,
    item_id: lot.item_id,
    quantity: lot.quantity,
    room_id: lot.room_id,
    container_id: lot.container_id,
  }
}

data NewLot is Json { item_id: ItemId, quantity: Quantity, room_id: RoomId }

fn receive(packer: Packer, edit tx: Tx, new: NewLot) -> Recorded<Created<LotView>> {
  turn = journal.take_turn(edit tx, packer.caller)
  items.check_exists(edit tx, new.item_id)
  room = stock.find_room(edit tx, new.room_id)
  lot = Lot {
    id: stock.new_lot_id(edit tx),
    item_id: new.item_id,
    quantity: new.quantity,
    room_id: room.id,
    clearance: Clearance.arriving(room, turn.now),
  }

  tx.insert(access.lots(), lot)
  turn.finish(entry(:receive, lot), Created(views.of_lot(lot)))
}

fn move(packer: Packer, edit tx: Tx, id: LotId, to: ToRoom) -> Recorded<LotView> {
  turn = journal.take_turn(edit tx, packer.caller)
  before = stock.find_lot(edit tx, id)
  var lot = copy before
  lot.move(stock.find_room(edit tx, to.room_id), turn.now)
  tx.save(access.lots(), before, lot)
  tracing.note_arrival(edit tx, turn, lot.clearance, to.room_id)
  turn.finish(entry(:move, lot), views.of_lot(lot))
}

data ToContainer is Json { container_id: ContainerId }

fn pack(packer: Packer, edit tx: Tx, id: LotId, to: ToContainer) -> Recorded<LotView> {
  turn = journal.take_turn(edit tx, packer.caller)
  loose = stock.find_lot(edit tx, id)
  before = stock.find_load(edit tx, to.container_id)
  var load = copy before
  load.pack(loose, turn.now)
  stock.save_load(edit tx, Load(before.container, before.lots + [loose]), load)
  contacts.link(edit tx, turn, loose.clearance, before.container.clearance)

  packed = load.lots[load.lots.size - 1]
  turn.finish(entry(:pack, packed), views.of_lot(packed))
}

fn unpack(packer: Packer, edit tx: Tx, id: LotId) -> Recorded<LotView> {
  turn = journal.take_turn(edit tx, packer.caller)
  before = stock.find_lot(edit tx, id)
  container_id = before.container_id else fail Refusal.lot_loose.error()
  var lot = copy before
  lot.unpack(stock.find_container(edit tx, container_id))
  tx.save(access.lots(), before, lot)
  turn.finish(Entry { ..entry(:unpack, lot), container_id }, views.of_lot(lot))
}

data Portion is Json { quantity: Quantity }

fn split(packer: Packer, edit tx: Tx, id: LotId, portion: Portion) -> Recorded<Created<LotView>> {
  turn = journal.take_turn(edit tx, packer.caller)
  before = stock.find_lot(edit tx, id)
  var rest = copy before
  new = rest.split(portion.quantity, stock.new_lot_id(edit tx))
  tx.save(access.lots(), before, rest)
  tx.insert(access.lots(), new)
  turn.finish(
    Entry { ..entry(:split, new), lot_id: id, new_lot_id: new.id },
    Created(views.of_lot(new)),
  )
}

data FromLot is Json { lot_id: LotId }

fn merge(packer: Packer, edit tx: Tx, id: LotId, from: FromLot) -> Recorded<LotView> {
  turn = journal.take_turn(edit tx, packer.caller)
  before = stock.find_lot(edit tx, id)
  poured = stock.find_lot(edit tx, from.lot_id)
  var lot = copy before
  lot.merge(poured, turn.now)
  tx.save(access.lots(), before, lot)
  stock.remove_lot(edit tx, poured.id)
  contacts.link_merge(edit tx, turn, poured.clearance, before.clearance)
  turn.finish(Entry { ..entry(:merge, poured), new_lot_id: id }, views.of_lot(lot))
}

fn discard(packer: Packer, edit tx: Tx, id: LotId, reason: Reason) -> Recorded<()> {
  turn = journal.take_turn(edit tx, packer.caller)
  lot = stock.find_lot(edit tx, id)
  lot.check_loose()
  stock.remove_lot(edit tx, id)
  turn.finish(Entry { ..entry(:discard, lot), note: reason.note }, ())
}
