// What a pest report counts against.
import ../access { RoomId, SailingId }
import ./load { Load }
import ./lot { Lot }

// The places that it makes infested.
pub data Pest { room: RoomId? = none, sailings: Set<SailingId> = Set() }

pub fn Pest.in_lot(lot: Lot) -> Pest {
  claim result.room == lot.room_id
  claim every id: SailingId {
    result.sailings.has(id) == lot.clearance.sailing_trail.has(id)
  }

  Pest { room: lot.room_id, sailings: lot.clearance.sailing_trail }
}

// A check on the island empties a container's sailing trail, but it's still that sailing's cargo.
pub fn Pest.in_load(load: Load) -> Pest {
  claim result.room == load.container.room_id
  claim every id: SailingId {
    result.sailings.has(id)
      == (load.container.sailing_id == id or load.container.clearance.sailing_trail.has(id))
  }

  var sailings = load.container.clearance.sailing_trail
  if load.container.sailing_id is some(id) { sailings.add(id) }
  Pest { room: load.container.room_id, sailings }
}
