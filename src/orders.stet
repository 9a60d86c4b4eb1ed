// What an island asks a sailing to bring, and the goods that are set aside for it.
import error
import format
import json { Json }
import sql { Row }
import server/db { Tx }
import server/http { SignedIn }
import server/verbs { Verbs }
import ./access { Caller, IslandId, ItemId, LotId, Packer, SailingId, Warden }
import ./inputs { Quantity }
import ./items
import ./journal { Entry, Recorded }
import ./lots
import ./rules/lot { Lot }
import ./rules/sailing { Sailing }
import ./rules/tally { Amount, Tally }
import ./sailings { Island }
import ./stock
import ./views { LotView }

pub fn add_routes(edit router: http.Router<Caller>) {
  router.query("GET /islands/:id/order", show_next_order)
  router.query("GET /sailings/:id/order", show_order)
  router.change("PUT /sailings/:id/order/:item_id", set_line)
  router.change("DELETE /sailings/:id/order/:item_id", remove_line)
  router.change("POST /lots/:id/allocate", allocate)
}

data Order is Json { island: Island, sailing: Sailing, lines: List<Line> }
data Line { item_id: ItemId, name: Text, unit: Text, is_essential: Bool, tally: format.Flat<Tally> }

data Totals is Row {
  item_id: ItemId,
  name: Text,
  unit: Text,
  is_essential: Bool,
  requested: Amount,
  cleared: Amount,
  uncleared: Amount,
}

fn Totals.line(self) -> Line {
  counted = format.Flat(tally.count(@requested, @cleared, @uncleared))
  Line { item_id: @item_id, name: @name, unit: @unit, is_essential: @is_essential, tally: counted }
}

// An item that's allocated but wasn't ordered has a line too, on which it's all surplus.
fn order_of(edit tx: Tx, sailing: Sailing) -> Order {
  totals = tx.all<Totals>("""
    select item.id as item_id, item.name, item.unit,
      coalesce(asked.is_essential, false) as is_essential,
      coalesce(asked.quantity, 0) as requested,
      coalesce(allocated.cleared, 0)::bigint as cleared,
      coalesce(allocated.uncleared, 0)::bigint as uncleared
    from (select * from {access.order_lines()} where sailing_id = {sailing.id}) asked
    full join (
      select item_id,
        sum(quantity) filter (where is_cleared) as cleared,
        sum(quantity) filter (where not is_cleared) as uncleared
      from {access.lots()} where sailing_id = {sailing.id} group by item_id
    ) allocated using (item_id)
    join {access.items()} on item.id = item_id
    order by item.id
    """)

  island = sailings.find_island(edit tx, sailing.island_id)
  Order { island, sailing, lines: totals.map(Totals.line) }
}

fn show_order(_: SignedIn<Caller>, edit tx: Tx, id: SailingId) -> Order {
  sailing = sailings.find(edit tx, id)
  order_of(edit tx, sailing)
}

fn show_next_order(_: SignedIn<Caller>, edit tx: Tx, id: IslandId) -> Order {
  island = sailings.find_island(edit tx, id)
  sailing = sailings.next_to(edit tx, island)
  order_of(edit tx, sailing)
}

data Wanted is Json { quantity: Quantity, is_essential: Bool }

fn set_line(
  warden: Warden,
  edit tx: Tx,
  id: SailingId,
  item_id: ItemId,
  wanted: Wanted,
) -> Recorded<()> {
  turn = journal.take_turn(edit tx, warden.caller)
  sailings.find_upcoming(edit tx, id)
  items.check_exists(edit tx, item_id)
  tx.execute("""
    insert into {access.order_lines()} (sailing_id, item_id, quantity, is_essential)
    values ({id}, {item_id}, {wanted.quantity}, {wanted.is_essential})
    on conflict (sailing_id, item_id)
    do update set quantity = excluded.quantity, is_essential = excluded.is_essential
    """)

  turn.finish(Entry { action: :order, sailing_id: id, item_id, quantity: wanted.quantity }, ())
}

fn remove_line(warden: Warden, edit tx: Tx, id: SailingId, item_id: ItemId) -> Recorded<()> {
  turn = journal.take_turn(edit tx, warden.caller)
  sailings.find_upcoming(edit tx, id)
  tx.must_change(
    "delete from {access.order_lines()} where sailing_id = {id} and item_id = {item_id}"
  )
  turn.finish(Entry { action: :order, sailing_id: id, item_id, quantity: 0 }, ())
}

// A null puts the lot back in spare stock.
data Allocation is Json { sailing_id: SailingId?? }

fn allocate(packer: Packer, edit tx: Tx, id: LotId, allocation: Allocation) -> Recorded<LotView> {
  turn = journal.take_turn(edit tx, packer.caller)
  sailing_id = error.check_field("sailing_id", allocation.sailing_id, "is needed")
  before = stock.find_lot(edit tx, id)
  if before.container_id is some(container_id) {
    stock.find_container(edit tx, container_id).check_ashore()
  }

  if sailing_id is some(chosen) { sailings.find_upcoming(edit tx, chosen) }
  lot = Lot { ..before, sailing_id }
  tx.save(access.lots(), before, lot)
  turn.finish(Entry { ..lots.entry(:allocate, lot), sailing_id }, views.of_lot(lot))
}
