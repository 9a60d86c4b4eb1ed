// How stock is shown in replies.
import json { Json }
import ./access { ItemId, LotId, RoomId }
import ./journal { EventId }
import ./rules/clearance { Cause, Clearance }
import ./rules/lot { Lot }

pub data ClearanceView {
  is_cleared: Bool,
  exposure_event: EventId,
  exposure_cause: Cause,
  inspection_event: EventId?,
  trail: List<RoomId>,
}

fn of_clearance(given: Clearance) -> ClearanceView {
  ClearanceView {
    is_cleared: given.is_cleared(),
    exposure_event: given.exposure,
    exposure_cause: given.cause,
    inspection_event: given.inspection,
    trail: given.trail.keys().sorted_by(id => id.value),
  }
}

pub data LotView {
  id: LotId,
  item_id: ItemId,
  quantity: Int,
  room_id: RoomId?,
  clearance: ClearanceView,
}

pub LotView is Json

pub fn of_lot(lot: Lot) -> LotView {
  LotView {
    id: lot.id,
    item_id: lot.item_id,
    quantity: lot.quantity,
    room_id: lot.room_id,
    clearance: of_clearance(lot.clearance),
  }
}
