import json { Json }
import sql { Row }
import ../access { RoomId }
import ../journal { EventId }

pub type RoomKind = clean | store
pub RoomKind is Json
pub RoomKind is Row

// A room is infested from when a pest turns up in it until its next clear check.
pub data Room {
  id: RoomId,
  name: Text,
  kind: RoomKind,
  is_infested: Bool,
  last_clear_check: EventId?,
}

pub Room is Json
pub Room is Row
