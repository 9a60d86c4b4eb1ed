// The record of who did what. Changes take turns, so events are numbered in the order in which they
// happened, and "after" never depends on a clock.
import format
import json { Json }
import sql { Row }
import server/db { Page, Tx }
import server/http { SignedIn }
import server/row
import server/verbs { Verbs }
import ./access { Caller, ContainerId, IslandId, ItemId, LotId, RoomId, SailingId }
import ./inputs { Paging }

pub fn add_routes(edit router: http.Router<Caller>) { router.read("GET /events", list_events) }

pub type EventId = Int

pub type Action =
  | add_account
  | replace_token
  | add_room
  | add_item
  | receive
  | move
  | add_container
  | seal
  | open
  | pack
  | unpack
  | split
  | discard
  | found_clear
  | found_pest
  | add_island
  | add_sailing
  | reschedule
  | order
  | allocate
  | board
  | unload
  | depart
  | sighting
  | treat
  | merge

Action is Row

// What was done, and what it was done to.
pub data Entry {
  action: Action,
  account_id: Int? = none,
  room_id: RoomId? = none,
  item_id: ItemId? = none,
  lot_id: LotId? = none,
  new_lot_id: LotId? = none,  // Where a split or a merge put `quantity` of that lot.
  container_id: ContainerId? = none,
  island_id: IslandId? = none,
  sailing_id: SailingId? = none,
  quantity: Int? = none,
  note: Text? = none,
}

Entry is Json
Entry is Row

pub type Event { id: EventId, done_by: Int, entry: Entry }
Event is Row

// Every route that changes anything has to return one of these.
pub type Recorded<R> = http.Noted<Event, R>

pub Event is db.Recorded {
  fn record(take self, edit tx: Tx) { tx.insert(access.events(), self) }
}

// Shows that no other change can run until this transaction ends.
pub check Turn { pub now: EventId, done_by: Int }

// Call this before reading anything, so that what's read is still true at the commit.
pub fn take_turn(edit tx: Tx, caller: SignedIn<Caller>) -> Turn {
  // A token can be replaced while its request waits, so it only counts if it's good after that.
  claim if succeeds { Caller.check_token(caller.id, _) returned _ }
  claim before Caller.check_token { Tx.execute_one returned _ }

  now = row.required(
    tx.execute_one<EventId>(
      "update {access.event_counter()} set latest = latest + 1 returning latest"
    )
  )

  caller.id.check_token(edit tx)
  Turn { now, done_by: caller.id.account_id }
}

pub fn Turn.finish<R>(self, take entry: Entry, take reply: R) -> Recorded<R> {
  http.Noted { note: Event { id: @now, done_by: @done_by, entry }, reply }
}

data StoredEvent is Row { event: Event, at: Moment }
data EventView is Json { id: EventId, at: Moment, done_by: Int, entry: format.Flat<Entry> }

fn StoredEvent.view(self) -> EventView {
  EventView { id: @event.id, at: @at, done_by: @event.done_by, entry: format.Flat(@event.entry) }
}

data Filter is http.Query {
  from: EventId = 1,
  room_id: RoomId? = none,
  lot_id: LotId? = none,
  container_id: ContainerId? = none,
  sailing_id: SailingId? = none,
}

fn list_events(_: SignedIn<Caller>, filter: Filter, paging: Paging) -> Page<EventView> {
  var rows = access.events().where("id >= {filter.from}")
  if filter.room_id is some(id) { rows = rows.where("room_id = {id}") }
  if filter.lot_id is some(id) {
    rows = rows.where_any(["lot_id = {id}", "new_lot_id = {id}"])
  }

  if filter.container_id is some(id) { rows = rows.where("container_id = {id}") }
  if filter.sailing_id is some(id) { rows = rows.where("sailing_id = {id}") }
  page = db.page<StoredEvent>(rows, "id", paging.page())
  Page { items: page.items.map(stored => stored.view()), next: page.next }
}
