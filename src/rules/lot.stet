import sql { Row }
import ../access { ContainerId, ItemId, LotId, RoomId, SailingId }
import ../inputs { Quantity }
import ../journal { EventId }
import ./clearance { Clearance, is_harmless }
import ./container { Container }
import ./refusal { Refusal }
import ./room { Room }

// Some of one item, which is handled as a whole.
pub data Lot {
  id: LotId,
  item_id: ItemId,
  quantity: Quantity,
  room_id: RoomId?,  // It's either loose in a room, or packed in a container.
  container_id: ContainerId? = none,
  sailing_id: SailingId? = none,  // The one whose order it counts toward.
  clearance: Clearance,
}

pub Lot is Row

// A lot as it was thrown out, and the places on its trails that have had no clear check since.
pub data Discarded { lot: Lot, rooms: Set<RoomId>, sailings: Set<SailingId> }
pub Discarded is Row

// Returns the room that it's loose in.
pub fn Lot.check_loose(self) -> ignorable RoomId { @room_id else fail Refusal.lot_packed.error() }

pub fn Lot.move(edit self, to: Room, now: EventId) {
  claim @follows_from(old self) and @clearance.contact == old @clearance.contact
  claim succeeds == (old @room_id is not none)
  claim if succeeds { @room_id == to.id and @clearance.has_visited(to) }
  claim if succeeds { @clearance.outdates_checks_before(now) }
  claim if succeeds {
    @clearance.is_cleared() == ((old @clearance).is_cleared() and is_harmless(to, is_sealed: false))
  }

  @check_loose()
  @room_id = to.id
  @clearance.visit(to, is_sealed: false, now)
}

// An open container's goods are already exposed to its room, so this is no new exposure.
pub fn Lot.unpack(edit self, from: Container) {
  claim @follows_from(old self) and @clearance.differs_only_in_contact(old @clearance)
  claim succeeds == (from.state == :open)
  claim if succeeds { @container_id is none and @room_id == from.room_id }
  claim if succeeds { @clearance.contact == from.clearance.contact }

  from.check_state(:open)
  @container_id = none
  @room_id = from.room_id
  @clearance.note_contact(from.clearance.contact)
}

// Takes `quantity` out of this lot, as a new one with the same past.
pub fn Lot.split(edit self, quantity: Quantity, new_id: LotId) -> Lot {
  claim succeeds == (@room_id is not none and quantity < old @quantity)
  claim identical(self, Lot { ..old self, quantity: @quantity })
  claim if succeeds {
    identical(result, Lot { ..old self, id: new_id, quantity })
      and @quantity + quantity == old @quantity
  }

  @check_loose()
  if quantity >= @quantity { fail Refusal.lot_too_small.error() }
  @quantity -= quantity
  Lot { ..self, id: new_id, quantity }
}

// Pours all of another lot into this one, which only stays cleared if that's cleared too.
pub fn Lot.merge(edit self, poured: Lot, now: EventId) {
  claim succeeds
    == (poured.id != @id
      and @room_id is not none
      and poured.room_id == @room_id
      and poured.item_id == @item_id
      and poured.sailing_id == @sailing_id
      and old @quantity + poured.quantity <= 1_000_000_000)
  claim if fails { identical(self, old self) }
  claim identical(self, Lot { ..old self, quantity: @quantity, clearance: @clearance })
  claim if succeeds {
    @clearance.combines(old @clearance, poured.clearance) and @clearance.outdates_checks_before(now)
  }

  claim if @clearance.is_cleared() { @clearance.has_same_check_as(old @clearance) }

  // No order, and no spare stock, gains or loses anything.
  claim if succeeds {
    every item: ItemId {
      every sailing: SailingId? {
        @amount_for(item, sailing)
          == (old self).amount_for(item, sailing) + poured.amount_for(item, sailing)
      }
    }
  }

  if poured.id == @id { fail Refusal.same_lot.error() }
  if @check_loose() != poured.check_loose() { fail Refusal.different_rooms.error() }
  if poured.item_id != @item_id { fail Refusal.different_items.error() }
  if poured.sailing_id != @sailing_id { fail Refusal.different_sailings.error() }
  @quantity = Quantity.of(@quantity + poured.quantity) else fail Refusal.lot_too_large.error()
  @clearance.merge(poured.clearance, now)
}

// `room` is where it lies loose.
pub fn Lot.pass_inspection(edit self, room: Room, now: EventId) {
  claim succeeds == (room.kind == :clean and not room.is_infested and not old @clearance.is_carrier)
  claim @differs_only_in_clearance(old self)
  claim if succeeds { @clearance.has_visited(room) and @clearance.starts_from(now) }
  claim if succeeds and now > old @clearance.exposure { @clearance.is_cleared() }

  room.check_fit_for_inspection()
  if @clearance.is_carrier { fail Refusal.untreated.error() }
  @clearance.clear(room.id, now)
}

pub fn Lot.treat(edit self) {
  claim succeeds == (@room_id is not none and old @clearance.is_carrier)
  claim @differs_only_in_clearance(old self)
  claim if succeeds {
    @clearance.is_treated_from(old @clearance) and not @clearance.is_cleared()
  }

  @check_loose()
  if not @clearance.is_carrier { fail Refusal.not_carrier.error() }
  @clearance.treat()
}

// ## Terms for claims

pub spec fn Lot.differs_only_in_clearance(self, earlier: Lot) -> Bool {
  identical(self, Lot { ..earlier, clearance: @clearance })
}

// What this adds to that item's total for a sailing, or else as spare stock.
spec fn Lot.amount_for(self, item: ItemId, sailing: SailingId?) -> Int {
  if @item_id == item and @sailing_id == sailing { @quantity } else { 0 }
}

// These are the same goods as `earlier`, for the same sailing, and no cleaner.
pub spec fn Lot.follows_from(self, earlier: Lot) -> Bool {
  @id == earlier.id
    and @item_id == earlier.item_id
    and @quantity == earlier.quantity
    and @sailing_id == earlier.sailing_id
    and @clearance.is_no_cleaner_than(earlier.clearance)
    and @clearance.origin == earlier.clearance.origin
}
