import json { Json }
import sql { Row }
import ../access { IslandId, SailingId }
import ../journal { EventId }
import ./refusal { Refusal }

// Its boat is a place, like a room. It's infested from when a pest counts against it until its next
// clear check, and suspect, for as long, from a sighting or from when a pest is traced to it.
pub data Sailing {
  id: SailingId,
  island_id: IslandId,
  departs_at: Moment,
  has_departed: Bool,
  is_infested: Bool,
  is_suspect: Bool,
  last_clear_check: EventId?,
  pest_event: EventId,  // The latest that made it suspect or infested, or 0 for none.
}

pub Sailing is Json
pub Sailing is Row

// Why cargo that's fit for this sailing has to wait, if there's a reason. Boarding, departure and
// the list of containers all ask this.
pub fn Sailing.reason_to_wait(self, is_held: Bool) -> Refusal? {
  if @is_infested { return :boat_infested }
  if @is_suspect or is_held { :held } else { none }
}

// What the list of containers shows. It's too late to stop cargo that has left, so no pest or hold
// is an obstacle to it. Boarding and departure never meet that case, since their routes refuse a
// departed sailing first.
pub fn Sailing.obstacle(self, is_held: Bool) -> Refusal? {
  claim (result is none) == (@has_departed or not (@is_infested or @is_suspect or is_held))

  if @has_departed { none } else { @reason_to_wait(is_held) }
}

pub fn Sailing.depart(edit self, has_uncleared_cargo: Bool, has_held_cargo: Bool) {
  claim succeeds == not (has_uncleared_cargo or has_held_cargo or @is_infested or @is_suspect)
  claim if succeeds { identical(self, Sailing { ..old self, has_departed: true }) }

  if has_uncleared_cargo { fail Refusal.uncleared_aboard.error() }
  if @reason_to_wait(has_held_cargo) is some(reason) { fail reason.error() }
  @has_departed = true
}
