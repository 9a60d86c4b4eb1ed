import error
import ../access { ContainerId, ItemId, LotId }
import ./clearance { Clearance }
import ./samples { cleared, infested_barn, lab, shed }

fn lot_in_lab(id: Int, known: Clearance) -> Lot {
  Lot { id: LotId(id), item_id: ItemId(1), quantity: 5, room_id: lab().id, clearance: known }
}

fn cleared_bucket(lots: Int) -> Load {
  container = Container {
    id: ContainerId(1),
    label: "B1",
    state: :open,
    room_id: lab().id,
    clearance: cleared(),
  }

  var load = Load { container, lots: [] }
  for id in 1..=lots { load.pack(lot_in_lab(id, cleared()), 3) }
  load
}

test "adding unchecked goods cancels the clearance of the bucket and all that's in it" {
  var load = cleared_bucket(2)
  expect load.is_cleared()
  load.pack(lot_in_lab(3, Clearance.arriving(lab(), 4)), 5)
  expect not load.container.clearance.is_cleared()
  expect load.lots.all(lot => not lot.clearance.is_cleared())
}

test "goods take on the pest and the trail of the bucket that they're put in" {
  var load = cleared_bucket(0)
  for room in [shed(), infested_barn(), lab()] { load.move(room, 4) }
  load.pack(lot_in_lab(1, cleared()), 5)
  expect load.lots[0].clearance.needs_reinspection() and load.lots[0].clearance.trail.size == 3
}

test "a full container takes no more" {
  var load = cleared_bucket(max_lots)
  expect load.pack(lot_in_lab(0, cleared()), 4) fails error.Error { code: "container_full", .. }
}
