// The routes by which inspectors record checks of rooms, boats, loose lots and containers.
import error
import json { Json }
import url
import server/db { Tx }
import server/http { Created }
import server/verbs { Verbs }
import ./access { Caller, ContainerId, Inspector, LotId, RoomId, SailingId }
import ./containers
import ./inputs { Note }
import ./journal { Action, Entry, EventId, Recorded, Turn }
import ./lots
import ./marking
import ./rules/clearance { Clearance }
import ./rules/lot { Lot }
import ./rules/pest { Pest }
import ./rules/refusal { Refusal }
import ./sailings
import ./stock
import ./tracing { Exposed }

pub fn add_routes(edit router: http.Router<Caller>) {
  router.change("POST /rooms/:id/checks", inspect_room)
  router.change("POST /sailings/:id/checks", inspect_boat)
  router.change("POST /lots/:id/checks", inspect_lot)
  router.change("POST /containers/:id/checks", inspect_container)
}

table Finding | action: Action {
  clear       | :found_clear
  pest        | :found_pest
}

data Report is Json { result: Finding, note: Note? = none }
data Checked is Json { event: EventId, exposed: Exposed }

// ## Late checks

// Where a check's query gives its number, and the refusal if that's out of date.
table Field      | if_late: Refusal {
  exposure_event | :exposed_since
  pest_event     | :pest_since
}

// The number that the inspector was shown before they began, if they give it. It keeps a check from
// clearing what came while they worked, as when a packer adds goods to the bucket.
data Seen { field: Field, event: EventId? }

data GoodsQuery { exposure_event: EventId? = none }
GoodsQuery is http.Query { null_is_none = false }

fn GoodsQuery.seen(self) -> Seen { Seen { field: :exposure_event, event: @exposure_event } }

data PlaceQuery { pest_event: EventId? = none }
PlaceQuery is http.Query { null_is_none = false }

fn PlaceQuery.seen(self) -> Seen { Seen { field: :pest_event, event: @pest_event } }

// A number under any other name would be ignored, and a late check accepted. No slip of that kind
// should lose a pest report.
fn Seen.check_names(self, request: http.Request, result: Finding) {
  (_, query) = request.target().cut('?')
  if result == :clear and url.parse_query(query else "").any(given => given.name != @field.name) {
    fail error.bad_request("the only name that this check's query may have is {@field}")
  }
}

fn Seen.check_current(self, latest: EventId) {
  if @event is some(seen) and seen != latest { fail @field.if_late.error() }
}

// Something that's cleared can be carried about and added to with no new exposure, so the number
// can't show that the check came after that. It then keeps the clearance and the trail that it has.
fn Seen.vouches_for(self, clearance: Clearance) -> Bool {
  @event is none or not clearance.is_cleared()
}

// ## Routes

fn finish(
  turn: Turn,
  take entry: Entry,
  report: Report,
  exposed: Exposed = Exposed {},
) -> Recorded<Created<Checked>> {
  turn.finish(Entry { ..entry, note: report.note }, Created(Checked { event: turn.now, exposed }))
}

fn inspect_room(
  inspector: Inspector,
  edit tx: Tx,
  id: RoomId,
  query: PlaceQuery,
  report: Report,
  request: http.Request,
) -> Recorded<Created<Checked>> {
  // Only an inspector who knew of the room's latest pest, or who names none, reopens it.
  claim before marking.reopen_room(_, _, cleared) {
    any stock.find_room(_, found) returned room {
      found == cleared and (query.pest_event is none or query.pest_event == room.pest_event)
    }
  }

  claim before marking.reopen_room(_, _, cleared) {
    stock.has_carrier_in(_, cleared) returned false
  }

  seen = query.seen()
  seen.check_names(request, report.result)
  turn = journal.take_turn(edit tx, inspector.caller)
  entry = Entry { action: report.result.action, room_id: id }
  if report.result == :pest {
    return finish(turn, entry, report, tracing.follow(edit tx, turn, Pest { room: id }))
  }

  seen.check_current(stock.find_room(edit tx, id).pest_event)
  if stock.has_carrier_in(edit tx, id) { fail Refusal.untreated.error() }
  marking.reopen_room(edit tx, turn, id)
  finish(turn, entry, report)
}

fn inspect_boat(
  inspector: Inspector,
  edit tx: Tx,
  id: SailingId,
  query: PlaceQuery,
  report: Report,
  request: http.Request,
) -> Recorded<Created<Checked>> {
  claim before marking.reopen_boat(_, _, cleared) {
    any sailings.find_upcoming(_, found) returned sailing {
      found == cleared and (query.pest_event is none or query.pest_event == sailing.pest_event)
    }
  }

  claim before marking.reopen_boat(_, _, cleared) {
    stock.has_carrier_aboard(_, cleared) returned false
  }

  seen = query.seen()
  seen.check_names(request, report.result)
  turn = journal.take_turn(edit tx, inspector.caller)
  entry = Entry { action: report.result.action, sailing_id: id }
  if report.result == :pest {
    return finish(turn, entry, report, tracing.follow(edit tx, turn, Pest {
      sailings: Set.of([id]),
    }))
  }

  seen.check_current(sailings.find_upcoming(edit tx, id).pest_event)
  if stock.has_carrier_aboard(edit tx, id) { fail Refusal.untreated.error() }
  marking.reopen_boat(edit tx, turn, id)
  finish(turn, entry, report)
}

fn inspect_lot(
  inspector: Inspector,
  edit tx: Tx,
  id: LotId,
  query: GoodsQuery,
  report: Report,
  request: http.Request,
) -> Recorded<Created<Checked>> {
  seen = query.seen()
  seen.check_names(request, report.result)
  turn = journal.take_turn(edit tx, inspector.caller)
  if report.result == :pest {
    (host, pest) = pest_in_lot(edit tx, id)
    return finish(turn, lots.entry(:found_pest, host), report, tracing.follow(edit tx, turn, pest))
  }

  before = stock.find_lot(edit tx, id)
  room = stock.find_room(edit tx, before.check_loose())
  seen.check_current(before.clearance.exposure)
  var lot = copy before
  lot.pass_inspection(room, turn.now)
  if seen.vouches_for(before.clearance) { tx.save(access.lots(), before, lot) }
  finish(turn, lots.entry(:found_clear, before), report)
}

// A pest can be reported in a loose lot or a discarded one. Returns the lot too.
fn pest_in_lot(edit tx: Tx, id: LotId) -> (Lot, Pest) {
  if stock.find_discarded(edit tx, id) is some(discarded) {
    return (discarded.lot, Pest.in_discarded(discarded))
  }

  lot = stock.find_lot(edit tx, id)
  lot.check_loose()
  (lot, Pest.in_lot(lot))
}

fn inspect_container(
  inspector: Inspector,
  edit tx: Tx,
  id: ContainerId,
  query: GoodsQuery,
  report: Report,
  request: http.Request,
) -> Recorded<Created<Checked>> {
  seen = query.seen()
  seen.check_names(request, report.result)
  turn = journal.take_turn(edit tx, inspector.caller)
  before = stock.find_load(edit tx, id)
  entry = containers.entry(report.result.action, before)
  if report.result == :pest {
    return finish(turn, entry, report, tracing.follow(edit tx, turn, Pest.in_load(before)))
  }

  seen.check_current(before.container.clearance.exposure)
  var load = copy before
  if load.container.state == :sailed {
    load.pass_island_inspection(turn.now)
  } else {
    load.pass_inspection(stock.find_room(edit tx, load.container.check_ashore()), turn.now)
  }

  if seen.vouches_for(before.container.clearance) { stock.save_load(edit tx, before, load) }
  finish(turn, entry, report)
}
