// The places where a pest may be. They hold whatever has one of them on a trail.
import ../access { RoomId, SailingId }
import ./clearance { Clearance }

pub data Suspects { rooms: Set<RoomId>, sailings: Set<SailingId> }

pub fn Suspects.hold(self, clearance: Clearance) -> Bool {
  claim result == not @spare(clearance)

  clearance.trail.has_any(@rooms) or clearance.sailing_trail.has_any(@sailings)
}

// All handling leaves things no cleaner, as its claims say, so none of it lifts a hold.
pub proof fn handling_lifts_no_hold(suspects: Suspects, earlier: Clearance, later: Clearance) {
  require later.is_no_cleaner_than(earlier)
  claim if suspects.hold(earlier) { suspects.hold(later) }
}

// ## Terms for claims

pub spec fn Suspects.spare(self, clearance: Clearance) -> Bool {
  (every id: RoomId { not (clearance.trail.has(id) and @rooms.has(id)) })
    and every id: SailingId { not (clearance.sailing_trail.has(id) and @sailings.has(id)) }
}
