// How stock is shown in replies.
import json { Json }
import ./access { ContainerId, ItemId, LotId, RoomId, SailingId }
import ./journal { EventId }
import ./rules/clearance { Cause, Clearance }
import ./rules/container { State }
import ./rules/load { Load }
import ./rules/lot { Lot }

pub data ClearanceView {
  is_cleared: Bool,
  is_carrier: Bool,
  exposure_event: EventId,
  exposure_cause: Cause,
  inspection_event: EventId?,
  trail: List<RoomId>,
  sailing_trail: List<SailingId>,
}

fn of_clearance(given: Clearance) -> ClearanceView {
  ClearanceView {
    is_cleared: given.is_cleared(),
    is_carrier: given.is_carrier,
    exposure_event: given.exposure,
    exposure_cause: given.cause,
    inspection_event: given.inspection,
    trail: given.trail.keys().sorted_by(id => id.value),
    sailing_trail: given.sailing_trail.keys().sorted_by(id => id.value),
  }
}

pub data LotView {
  id: LotId,
  item_id: ItemId,
  quantity: Int,
  room_id: RoomId?,
  container_id: ContainerId?,
  sailing_id: SailingId?,
  clearance: ClearanceView,
}

pub LotView is Json

pub fn of_lot(lot: Lot) -> LotView {
  LotView {
    id: lot.id,
    item_id: lot.item_id,
    quantity: lot.quantity,
    room_id: lot.room_id,
    container_id: lot.container_id,
    sailing_id: lot.sailing_id,
    clearance: of_clearance(lot.clearance),
  }
}

pub data ContainerView {
  id: ContainerId,
  label: Text,
  state: State,
  room_id: RoomId?,
  sailing_id: SailingId?,
  clearance: ClearanceView,
  lots: List<LotView>,
}

pub ContainerView is Json

pub fn of_load(load: Load) -> ContainerView {
  container = load.container
  ContainerView {
    id: container.id,
    label: container.label,
    state: container.state,
    room_id: container.room_id,
    sailing_id: container.sailing_id,
    clearance: of_clearance(container.clearance),
    lots: load.lots.map(of_lot),
  }
}
