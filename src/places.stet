// Rooms and boats that need an inspector's check.
import json { Json }
import server/db { Tx }
import server/http { Created }
import server/verbs { Verbs }
import ./access { Caller, Packer, RoomId, SailingId }
import ./inputs { Note }
import ./journal { Entry, EventId, Recorded }
import ./sailings
import ./stock
import ./tracing

pub fn add_routes(edit router: http.Router<Caller>) {
  router.change("POST /rooms/:id/sightings", sight_in_room)
  router.change("POST /sailings/:id/sightings", sight_on_boat)
}

data Sighting is Json { note: Note? = none }
data Reported is Json { event: EventId }

// A sighting needs no field, so like a seal it may be sent with no body.
fn read_note(body: http.Later<http.Body>, sighting: http.Later<Sighting>) -> Note? {
  if body.read().bytes.is_empty() { none } else { sighting.read().note }
}

fn sight_in_room(
  packer: Packer,
  edit tx: Tx,
  id: RoomId,
  body: http.Later<http.Body>,
  sighting: http.Later<Sighting>,
) -> Recorded<Created<Reported>> {
  note = read_note(body, sighting)
  turn = journal.take_turn(edit tx, packer.caller)
  tracing.suspect_room(edit tx, turn, stock.find_room(edit tx, id).id)
  entry = Entry { action: :sighting, room_id: id, note }
  turn.finish(entry, Created(Reported { event: turn.now }))
}

fn sight_on_boat(
  packer: Packer,
  edit tx: Tx,
  id: SailingId,
  body: http.Later<http.Body>,
  sighting: http.Later<Sighting>,
) -> Recorded<Created<Reported>> {
  note = read_note(body, sighting)
  turn = journal.take_turn(edit tx, packer.caller)
  tracing.suspect_boat(edit tx, turn, sailings.find_upcoming(edit tx, id).id)
  entry = Entry { action: :sighting, sailing_id: id, note }
  turn.finish(entry, Created(Reported { event: turn.now }))
}
