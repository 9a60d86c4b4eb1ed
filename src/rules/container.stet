import json { Json }
import sql { Row }
import ../access { ContainerId, RoomId, SailingId }
import ./clearance { Clearance }
import ./refusal { Refusal }

pub type State = open | sealed | aboard | sailed
pub State is Json
pub State is Row

// A bucket, a barrel or a crate. Once it has boarded, it has a sailing in place of a room.
pub data Container {
  id: ContainerId,
  label: Text,
  state: State,
  room_id: RoomId?,
  sailing_id: SailingId? = none,
  clearance: Clearance,
}

pub Container is Row

pub fn Container.check_state(self, wanted: State) {
  claim succeeds == (@state == wanted)

  if @state != wanted { fail refusal_for(@state).error() }
}

// Returns the room that it's in.
pub fn Container.check_ashore(self) -> ignorable RoomId {
  @room_id else fail refusal_for(@state).error()
}

table refusal_for(state: State) -> Refusal {
  :open   => :container_open
  :sealed => :container_sealed
  :aboard => :container_aboard
  :sailed => :container_sailed
}
