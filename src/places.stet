// Rooms and boats that need an inspector's check.
import format
import json { Json }
import sql { Row }
import server/db { Page, Tx }
import server/http { Created, SignedIn }
import server/verbs { Verbs }
import ./access { Caller, Packer, RoomId, SailingId }
import ./inputs { Note, Paging }
import ./journal { Entry, EventId, Recorded }
import ./marking
import ./sailings
import ./stock

pub fn add_routes(edit router: http.Router<Caller>) {
  router.read("GET /places-to-check", list_places)
  router.change("POST /rooms/:id/sightings", sight_in_room)
  router.change("POST /sailings/:id/sightings", sight_on_boat)
}

// ## The places to check

type Kind = room | sailing
Kind is Row

data Place is Row { kind: Kind, id: Int, is_suspect: Bool, is_infested: Bool, pest_event: EventId }
data Ranked is Row { can_wait: Bool, place: Place }

// A suspect place is urgent if it holds goods that the next sailing needs, and could otherwise
// take.
fn ranked() -> sql.Rows<Ranked> {
  """
    with next as (select id from {sailings.next()}),
    needed as (
      select distinct lot.trail, lot.sailing_trail from {access.lots()}
      join {access.order_lines()}
        on order_line.sailing_id = lot.sailing_id and order_line.item_id = lot.item_id
      where lot.is_cleared and order_line.is_essential and lot.sailing_id in (select id from next))
    select 'room' as kind, id, is_suspect, is_infested, pest_event,
      not (is_suspect and id in (select unnest(trail) from needed)) as can_wait
    from {access.rooms()} where is_suspect or is_infested
    union all
    select 'sailing', id, is_suspect, is_infested, pest_event,
      not (id in (select id from next)
        or (is_suspect and id in (select unnest(sailing_trail) from needed)))
    from {access.sailings()} where (is_suspect or is_infested) and not has_departed
    """
}

data PlaceView is Json { place: format.Flat<Place>, is_urgent: Bool }

fn Ranked.view(self) -> PlaceView {
  PlaceView { place: format.Flat(@place), is_urgent: not @can_wait }
}

fn list_places(_: SignedIn<Caller>, paging: Paging) -> Page<PlaceView> {
  page = db.page<Ranked>(ranked(), "can_wait, pest_event, kind, id", paging.page())
  Page { items: page.items.map(Ranked.view), next: page.next }
}

// ## Sightings

data Sighting is Json { note: Note? = none }
data Reported is Json { event: EventId }

// A sighting needs no field, so like a seal it may be sent with no body.
fn read_note(body: http.Later<http.Body>, sighting: http.Later<Sighting>) -> Note? {
  if body.read().bytes.is_empty() { none } else { sighting.read().note }
}

fn sight_in_room(
  packer: Packer,
  edit tx: Tx,
  id: RoomId,
  body: http.Later<http.Body>,
  sighting: http.Later<Sighting>,
) -> Recorded<Created<Reported>> {
  note = read_note(body, sighting)
  turn = journal.take_turn(edit tx, packer.caller)
  marking.make_room_suspect(edit tx, turn, stock.find_room(edit tx, id).id)
  entry = Entry { action: :sighting, room_id: id, note }
  turn.finish(entry, Created(Reported { event: turn.now }))
}

fn sight_on_boat(
  packer: Packer,
  edit tx: Tx,
  id: SailingId,
  body: http.Later<http.Body>,
  sighting: http.Later<Sighting>,
) -> Recorded<Created<Reported>> {
  note = read_note(body, sighting)
  turn = journal.take_turn(edit tx, packer.caller)
  marking.make_boat_suspect(edit tx, turn, sailings.find_upcoming(edit tx, id).id)
  entry = Entry { action: :sighting, sailing_id: id, note }
  turn.finish(entry, Created(Reported { event: turn.now }))
}
