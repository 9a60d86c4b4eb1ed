// Values for the tests of the rules.
import ../access { RoomId }
import ./clearance { Clearance }
import ./room { Room, RoomKind }

fn sample_room(id: Int, kind: RoomKind, is_infested: Bool) -> Room {
  Room {
    id: RoomId(id),
    name: "Room {id}",
    kind,
    is_infested,
    is_suspect: false,
    last_clear_check: none,
    pest_event: 0,
  }
}

pub fn lab() -> Room { sample_room(1, :clean, false) }
pub fn shed() -> Room { sample_room(2, :store, false) }
pub fn infested_barn() -> Room { sample_room(3, :store, true) }

pub fn cleared() -> Clearance {
  var result = Clearance.arriving(lab(), 1)
  result.clear(lab().id, 2)
  result
}
