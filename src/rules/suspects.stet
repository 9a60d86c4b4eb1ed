// The places where a pest may be. They hold whatever has one of them on a trail.
import ../access { RoomId, SailingId }
import ./clearance { Clearance }

pub data Suspects { rooms: Set<RoomId>, sailings: Set<SailingId> }

pub fn Suspects.hold(self, clearance: Clearance) -> Bool {
  claim result == not @spare(clearance)

  clearance.trail.has_any(@rooms) or clearance.sailing_trail.has_any(@sailings)
}

// ## Terms for claims

pub spec fn Suspects.spare(self, clearance: Clearance) -> Bool {
  (every id: RoomId { not (clearance.trail.has(id) and @rooms.has(id)) })
    and every id: SailingId { not (clearance.sailing_trail.has(id) and @sailings.has(id)) }
}
