// What a pest report counts against.
import ../access { ContainerId, LotId, RoomId, SailingId }
import ../journal { EventId }
import ./load { Load }
import ./lot { Discarded, Lot }

// Any thing that it makes a carrier, the places that it makes infested, the rooms that it may have
// come from, and the origins of the things that it may have been in.
pub data Pest {
  lot: LotId? = none,
  container: ContainerId? = none,
  room: RoomId? = none,
  sailings: Set<SailingId> = Set(),
  suspect_rooms: Set<RoomId> = Set(),
  origins: List<EventId> = [],
}

pub fn Pest.in_lot(lot: Lot) -> Pest {
  claim result.lot == lot.id and result.container is none
  claim result.room == lot.room_id
  claim every id: SailingId {
    result.sailings.has(id) == lot.clearance.sailing_trail.has(id)
  }

  claim every id: RoomId {
    result.suspect_rooms.has(id) == (lot.clearance.trail.has(id) and lot.room_id != id)
  }

  claim result.origins == [lot.clearance.origin]

  Pest {
    lot: lot.id,
    room: lot.room_id,
    sailings: lot.clearance.sailing_trail,
    suspect_rooms: other_rooms(lot.clearance.trail, lot.room_id),
    origins: [lot.clearance.origin],
  }
}

// The lot is gone, so it doesn't become a carrier.
pub fn Pest.in_discarded(discarded: Discarded) -> Pest {
  claim result.lot is none and result.container is none
  claim every id: RoomId {
    (result.room == id) == (discarded.lot.room_id == id and discarded.rooms.has(id))
      and result.suspect_rooms.has(id) == (discarded.lot.room_id != id and discarded.rooms.has(id))
  }

  // Throwing goods out hides nothing that they touched, and no boat that's still unchecked.
  claim result.origins == Pest.in_lot(discarded.lot).origins
  claim every id: SailingId { result.sailings.has(id) == discarded.sailings.has(id) }

  Discarded { lot, rooms, sailings } = discarded
  Pest {
    room: if lot.room_id is some(id) and rooms.has(id) { id } else { none },
    sailings,
    suspect_rooms: other_rooms(rooms, lot.room_id),
    origins: [lot.clearance.origin],
  }
}

// A check on the island empties a container's sailing trail, but it's still that sailing's cargo.
pub fn Pest.in_load(load: Load) -> Pest {
  claim result.container == load.container.id and result.lot is none
  claim result.room == load.container.room_id
  claim every id: SailingId {
    result.sailings.has(id)
      == (load.container.sailing_id == id or load.container.clearance.sailing_trail.has(id))
  }

  claim every id: RoomId {
    result.suspect_rooms.has(id)
      == (load.container.clearance.trail.has(id) and load.container.room_id != id)
  }

  claim result.origins.size == load.lots.size + 1
  claim result.origins.has(load.container.clearance.origin)
  claim every lot in load.lots { result.origins.has(lot.clearance.origin) }

  var sailings = load.container.clearance.sailing_trail
  if load.container.sailing_id is some(id) { sailings.add(id) }
  origins = load.lots.map(lot => lot.clearance.origin) + [load.container.clearance.origin]
  suspect_rooms = other_rooms(load.container.clearance.trail, load.container.room_id)
  Pest {
    container: load.container.id,
    room: load.container.room_id,
    sailings,
    suspect_rooms,
    origins,
  }
}

fn other_rooms(take trail: Set<RoomId>, found_in: RoomId?) -> Set<RoomId> {
  if found_in is some(id) { _ = trail.swap_remove(id) }
  trail
}
