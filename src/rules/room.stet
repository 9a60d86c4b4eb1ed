import json { Json }
import sql { Row }
import ../access { RoomId }
import ../journal { EventId }
import ./refusal { Refusal }

pub type RoomKind = clean | store
pub RoomKind is Json
pub RoomKind is Row

// A room is infested from when a pest turns up in it, or a carrier is brought in, until its next
// clear check. It's suspect, for as long, if a pest may be there.
pub data Room {
  id: RoomId,
  name: Text,
  kind: RoomKind,
  is_infested: Bool,
  is_suspect: Bool,
  last_clear_check: EventId?,
  pest_event: EventId,  // The latest that made it suspect or infested, or 0 for none.
}

pub Room is Json
pub Room is Row

pub fn Room.check_fit_for_inspection(self) {
  if @kind != :clean { fail Refusal.not_a_clean_room.error() }
  if @is_infested { fail Refusal.room_infested.error() }
}
