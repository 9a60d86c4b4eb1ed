import json { Json }
import sql { Row }
import ../access { IslandId, SailingId }
import ../journal { EventId }
import ./refusal { Refusal }

// Its boat is a place, like a room. It's infested from when a pest counts against it until its next
// clear check, and suspect from a sighting until then.
pub data Sailing {
  id: SailingId,
  island_id: IslandId,
  departs_at: Moment,
  has_departed: Bool,
  is_infested: Bool,
  is_suspect: Bool,
  last_clear_check: EventId?,
  pest_event: EventId,  // The latest that made it suspect or infested, or 0 for none.
}

pub Sailing is Json
pub Sailing is Row

// What the boat itself has against any container that's fit for it.
pub fn Sailing.obstacle(self) -> Refusal? {
  claim (result is none) == (@has_departed or not @is_infested)

  if @is_infested and not @has_departed { :boat_infested } else { none }
}

pub fn Sailing.depart(edit self, has_uncleared_cargo: Bool) {
  claim succeeds == not (has_uncleared_cargo or @is_infested)
  claim if succeeds { identical(self, Sailing { ..old self, has_departed: true }) }

  if has_uncleared_cargo { fail Refusal.uncleared_aboard.error() }
  if @is_infested { fail Refusal.boat_infested.error() }
  @has_departed = true
}
