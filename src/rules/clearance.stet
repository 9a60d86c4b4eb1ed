// What's known about the cleanliness of one lot or container. Only `treat` and `clear` make it
// any better.
import sql { Row }
import ../access { RoomId, SailingId }
import ../journal { EventId }
import ./room { Room }

// These names are stored, and are in the API. `packed_with_uncleared` is older than merging, and is
// also the cause when an uncleared lot is poured in.
pub type Cause = unchecked | outside_clean_room | packed_with_uncleared | pest
pub Cause is Row

pub type Clearance {
  // The latest. Arriving from outside is the first. Until this is cleared, each move or contact is
  // another, since a check that began earlier can't vouch for it.
  pub readonly exposure: EventId,
  pub readonly cause: Cause,
  pub readonly inspection: EventId?,  // The one that cleared it, until that's canceled.

  // A pest was found in this, or in what it has since been parted from or packed with, and it
  // hasn't been treated. What was merely exposed isn't one.
  pub readonly is_carrier: Bool,

  // A pest is found some time after it came, so what it exposed is only known with hindsight. These
  // are the rooms where finding one would expose this: those that it, or anything it was packed
  // with, has been in since both its own last inspection and the room's last clear check.
  pub readonly trail: Set<RoomId>,
  pub readonly sailing_trail: Set<SailingId>,  // The same, for boats.

  // A pest that's found in this counts as having been in it since this event, which is its last
  // inspection or else its arrival. The parts of a split share it, as does an inspected load. After
  // a merge it's that merge, which stands for the origins of both lots.
  pub readonly origin: EventId,

  // The last packing that could have passed it a pest since then, or else its origin. Packings and
  // merges are linked in src/contacts.stet. A packed lot goes by its container's, and leaves with
  // that.
  pub readonly contact: EventId,
}
  claim not @is_carrier or (@cause == :pest and @inspection is none)
  claim every method except [clear, treat] { @is_no_cleaner_than(old self) }
  claim every method except [clear, merge] { @origin == old @origin }
  claim every method except [touch, merge, treat] { @is_carrier == old @is_carrier }
  claim every method except [clear, merge, note_contact] { @contact == old @contact }

pub Clearance is Row

pub fn Clearance.arriving(room: Room, now: EventId) -> Clearance {
  claim not result.is_cleared() and result.has_visited(room)
  claim result.starts_from(now) and not result.is_carrier

  cause: Cause = if room.is_infested { :pest } else { :unchecked }
  Clearance {
    exposure: now,
    cause,
    inspection: none,
    is_carrier: false,
    trail: Set.of([room.id]),
    sailing_trail: Set(),
    origin: now,
    contact: now,
  }
}

pub fn Clearance.is_cleared(self) -> Bool {
  claim result == @was_cleared_after_exposure()

  @inspection is some(event) and event > @exposure
}

pub fn Clearance.needs_reinspection(self) -> Bool {
  claim result == (@cause == :pest and not @was_cleared_after_exposure())

  @cause == :pest and not @is_cleared()
}

pub fn Clearance.expose(edit self, cause: Cause, now: EventId) {
  claim not @is_cleared() and @exposure == now

  // A lesser exposure mustn't take this off the reinspection list.
  if not @needs_reinspection() { @cause = cause }
  @exposure = now
  @inspection = none
}

// This has been carried into `room`, or opened there.
pub fn Clearance.visit(edit self, room: Room, is_sealed: Bool, now: EventId) {
  claim @has_visited(room)
  claim @is_cleared() == ((old self).is_cleared() and is_harmless(room, is_sealed))
  claim @needs_reinspection() == ((old self).needs_reinspection() or room.is_infested)
  claim @exposure == if @is_cleared() { old @exposure } else { now }

  @trail.add(room.id)
  if room.is_infested {
    @expose(:pest, now)
  } else if room.kind == :store and not is_sealed {
    @expose(:outside_clean_room, now)
  } else if not @is_cleared() {
    @expose(@cause, now)
  }
}

pub fn Clearance.go_aboard(edit self, sailing: SailingId) {
  claim identical(self, Clearance { ..old self, sailing_trail: @sailing_trail })
  claim every id: SailingId {
    @sailing_trail.has(id) == (id == sailing or (old @sailing_trail).has(id))
  }

  @sailing_trail.add(sailing)
}

// This now shares a container or a lot with `other`, so it may carry whatever that does.
pub fn Clearance.touch(edit self, other: Clearance, now: EventId) {
  claim @combines(old self, other)
  claim @exposure == if @is_cleared() { old @exposure } else { now }

  @trail.add_all(other.trail)
  @sailing_trail.add_all(other.sailing_trail)
  if other.needs_reinspection() {
    @expose(:pest, now)
  } else if not other.is_cleared() {
    @expose(:packed_with_uncleared, now)
  } else if not @is_cleared() {
    @expose(@cause, now)
  }

  if other.is_carrier { @is_carrier = true }
}

// `other` has been poured into this, so a pest in this may have come with either.
pub fn Clearance.merge(edit self, other: Clearance, now: EventId) {
  claim @combines(old self, other) and @outdates_checks_before(now)
  claim @origin == now and @contact == now
  claim if @is_cleared() { @has_same_check_as(old self) }

  @touch(other, now)
  @origin = now
  @contact = now
}

pub fn Clearance.note_contact(edit self, contact: EventId) {
  claim identical(self, Clearance { ..old self, contact })

  @contact = contact
}

// It has been frozen or fumigated, so it's now merely exposed.
pub fn Clearance.treat(edit self) {
  claim @is_treated_from(old self)

  @is_carrier = false
}

// An inspector has found nothing, in that room or else on the island.
pub fn Clearance.clear(edit self, room_id: RoomId?, now: EventId) {
  require not @is_carrier
  claim @is_cleared() == (now > old @exposure)
  claim every id: RoomId { @trail.has(id) == (room_id == id) }
  claim @starts_from(now)

  @inspection = now
  @trail.clear()
  @sailing_trail.clear()
  @origin = now
  @contact = now
  if room_id is some(id) { @trail.add(id) }
}

// ## Terms for claims

pub spec fn Clearance.was_cleared_after_exposure(self) -> Bool {
  match @inspection {
    some(event) => @exposure < event
    none => false
  }
}

// Every doubt about `other` is a doubt about this too, even over a pest that's yet to be found.
pub spec fn Clearance.is_no_cleaner_than(self, other: Clearance) -> Bool {
  (other.is_cleared() or not @is_cleared())
    and (@needs_reinspection() or not other.needs_reinspection())
    and (@is_carrier or not other.is_carrier)
    and every id: RoomId { @trail.has(id) or not other.trail.has(id) }
    and every id: SailingId { @sailing_trail.has(id) or not other.sailing_trail.has(id) }
}

// This has no boats or contacts from before that event.
pub spec fn Clearance.starts_from(self, event: EventId) -> Bool {
  @sailing_trail.is_empty() and @origin == event and @contact == event
}

pub spec fn Clearance.differs_only_in_contact(self, earlier: Clearance) -> Bool {
  identical(self, Clearance { ..earlier, contact: @contact })
}

pub spec fn Clearance.has_same_check_as(self, earlier: Clearance) -> Bool {
  @inspection == earlier.inspection and @exposure == earlier.exposure and @cause == earlier.cause
}

pub spec fn Clearance.is_treated_from(self, earlier: Clearance) -> Bool {
  identical(self, Clearance { ..earlier, is_carrier: false })
}

// This has the doubts of both, and no others.
pub spec fn Clearance.combines(self, first: Clearance, second: Clearance) -> Bool {
  @is_cleared() == (first.is_cleared() and second.is_cleared())
    and @needs_reinspection() == (first.needs_reinspection() or second.needs_reinspection())
    and @is_carrier == (first.is_carrier or second.is_carrier)
    and every id: RoomId {
      @trail.has(id) == (first.trail.has(id) or second.trail.has(id))
    }
    and every id: SailingId {
      @sailing_trail.has(id) == (first.sailing_trail.has(id) or second.sailing_trail.has(id))
    }
}

// Unless this is cleared, its exposure is that event, so a check that names an earlier one is late.
pub spec fn Clearance.outdates_checks_before(self, event: EventId) -> Bool {
  @is_cleared() or @exposure == event
}

pub spec fn Clearance.has_visited(self, room: Room) -> Bool {
  @trail.has(room.id) and (@needs_reinspection() or not room.is_infested)
}

pub spec fn is_harmless(room: Room, is_sealed: Bool) -> Bool {
  not room.is_infested and (is_sealed or room.kind == :clean)
}
