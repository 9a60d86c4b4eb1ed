import json { Json }
import sql { Row }
import ../access { IslandId, SailingId }
import ../journal { EventId }
import ./refusal { Refusal }

// Its boat is a place, like a room. It's infested from when a pest counts against it until its next
// clear check, and suspect, for as long, from a sighting or from when a pest is traced to it.
pub data Sailing {
  id: SailingId,
  island_id: IslandId,
  departs_at: Moment,
  has_departed: Bool,
  is_infested: Bool,
  is_suspect: Bool,
  last_clear_check: EventId?,
  pest_event: EventId,  // The latest that made it suspect or infested, or 0 for none.
}

pub Sailing is Json
pub Sailing is Row

// Why a container that's fit for this sailing has to wait, if there's a reason.
pub fn Sailing.obstacle(self, is_held: Bool) -> Refusal? {
  claim (result is none) == (@has_departed or not (@is_infested or @is_suspect or is_held))

  if @has_departed { return none }
  if @is_infested { return :boat_infested }
  if @is_suspect or is_held { :held } else { none }
}

pub fn Sailing.depart(edit self, has_uncleared_cargo: Bool, has_held_cargo: Bool) {
  claim succeeds == not (has_uncleared_cargo or has_held_cargo or @is_infested or @is_suspect)
  claim if succeeds { identical(self, Sailing { ..old self, has_departed: true }) }

  if has_uncleared_cargo { fail Refusal.uncleared_aboard.error() }
  if @is_infested { fail Refusal.boat_infested.error() }
  if @is_suspect or has_held_cargo { fail Refusal.held.error() }
  @has_departed = true
}
