// What handling does to a container and the goods in it.
import ../access { RoomId, SailingId }
import ../journal { EventId }
import ./clearance { is_harmless }
import ./container { Container }
import ./lot { Lot }
import ./refusal { Refusal }
import ./room { Room }
import ./sailing { Sailing }
import ./suspects { Suspects }

const max_lots = 200

pub type Load { pub readonly container: Container, pub readonly lots: List<Lot> }
  // An order reads only the lots' clearances, and a departure only the container's. The
  // inspections have claims of their own, since they rely on events being numbered in order.
  claim every method except [pass_inspection, pass_island_inspection, clear] {
    if (old self).is_uniform() { @is_uniform() }
  }

  // Being exposed doesn't make a carrier.
  claim every method except [pack, treat] { @has_carrier() == (old self).has_carrier() }

pub fn Load.new(take container: Container, take lots: List<Lot>) -> Load {
  Load { container, lots }
}

pub fn Load.is_cleared(self) -> Bool {
  claim result
    == (@container.clearance.was_cleared_after_exposure()
      and every lot in @lots { lot.clearance.was_cleared_after_exposure() })

  @container.clearance.is_cleared() and @lots.all(lot => lot.clearance.is_cleared())
}

fn Load.has_carrier(self) -> Bool {
  claim result == (@container.clearance.is_carrier or any lot in @lots { lot.clearance.is_carrier })

  @container.clearance.is_carrier or @lots.any(lot => lot.clearance.is_carrier)
}

pub fn Load.seal(edit self) {
  claim @follows_from(old self)
  claim succeeds == (old @container.state == :open)
  claim @container.room_id == old @container.room_id
  claim if succeeds {
    @container.state == :sealed and @is_cleared() == (old self).is_cleared()
  }

  @container.check_state(:open)
  @container.state = :sealed
}

// `room` is where it stands.
pub fn Load.open(edit self, room: Room, now: EventId) {
  claim @follows_from(old self)
  claim succeeds == (old @container.state == :sealed)
  claim @container.room_id == old @container.room_id
  claim if succeeds { @container.state == :open }
  claim if succeeds and (room.kind != :clean or room.is_infested) { @has_nothing_cleared() }
  claim if room.kind == :clean and not room.is_infested { @is_cleared() == (old self).is_cleared() }

  @container.check_state(:sealed)
  @container.state = :open

  // Taking the lid off in a clean room is part of an inspection, so it mustn't outdate that.
  if room.kind != :clean or room.is_infested { @visit(room, is_sealed: false, now) }
}

pub fn Load.move(edit self, to: Room, now: EventId) {
  claim @follows_from(old self)
  claim succeeds == (old @container.room_id is not none)
  claim @container.state == old @container.state
  claim if succeeds { @container.room_id == to.id and @has_visited(to) }
  claim if succeeds and not is_harmless(to, @container.state == :sealed) { @has_nothing_cleared() }
  claim if is_harmless(to, @container.state == :sealed) { @is_cleared() == (old self).is_cleared() }
  claim if succeeds { @container.clearance.outdates_checks_before(now) }

  @container.check_ashore()
  @container.room_id = to.id
  @visit(to, is_sealed: @container.state == :sealed, now)
}

fn Load.visit(edit self, room: Room, is_sealed: Bool, now: EventId) {
  @container.clearance.visit(room, is_sealed, now)
  for edit lot in @lots { lot.clearance.visit(room, is_sealed, now) }
}

// Everything in a container touches the container, and everything else in it.
pub fn Load.pack(edit self, lot: Lot, now: EventId) {
  claim succeeds
    == (@container.state == :open
      and lot.room_id is not none
      and lot.room_id == @container.room_id
      and old @lots.size < max_lots)
  claim @container.clearance.is_no_cleaner_than(old @container.clearance)
  claim @container.clearance.origin == old @container.clearance.origin
  claim if succeeds { @container.clearance.contact == now }
  claim identical(@container, Container { ..old @container, clearance: @container.clearance })
  claim if succeeds {
    @lots.size == old @lots.size + 1
      and @lots[old @lots.size].follows_from(lot)
      and @lots[old @lots.size].container_id == @container.id
      and @lots[old @lots.size].clearance.is_no_cleaner_than(old @container.clearance)
      and @container.clearance.is_no_cleaner_than(lot.clearance)
  }

  claim if succeeds {
    every i in 0..old @lots.size {
      @lots[i].follows_from((old @lots)[i])
        and @lots[i].differs_only_in_clearance((old @lots)[i])
        and @lots[i].clearance.is_no_cleaner_than(lot.clearance)
        and @lots[old @lots.size].clearance.is_no_cleaner_than((old @lots)[i].clearance)
    }
  }

  claim if succeeds and (old self).is_uniform() {
    @container.clearance.is_carrier
      == (old @container.clearance.is_carrier or lot.clearance.is_carrier)
  }

  claim if succeeds and not lot.clearance.is_cleared() { @has_nothing_cleared() }
  claim if (old self).is_cleared() and lot.clearance.is_cleared() { @is_cleared() }
  claim if succeeds {
    @container.clearance.outdates_checks_before(now)
      and every packed in @lots { packed.clearance.outdates_checks_before(now) }
  }

  @container.check_state(:open)
  if lot.check_loose() != @container.room_id { fail Refusal.different_rooms.error() }
  if @lots.size >= max_lots { fail Refusal.container_full.error() }

  var packed = Lot { ..lot, room_id: none, container_id: @container.id }
  packed.clearance.touch(@container.clearance, now)
  @container.clearance.touch(lot.clearance, now)
  @container.clearance.note_contact(now)
  for at, neighbor in @lots {
    invariant every i in 0..at { packed.clearance.is_no_cleaner_than(@lots[i].clearance) }
    invariant if (old self).is_uniform() {
      packed.clearance.combines(lot.clearance, old @container.clearance)
    }

    packed.clearance.touch(neighbor.clearance, now)
  }

  for edit neighbor in @lots { neighbor.clearance.touch(lot.clearance, now) }
  @lots.push(packed)
}

// An inspection of a container covers all that's in it. `room` is where it stands.
pub fn Load.pass_inspection(edit self, room: Room, now: EventId) {
  claim succeeds
    == (@container.state == :open
      and room.kind == :clean
      and not room.is_infested
      and not (old self).has_carrier())
  claim @differs_only_in_clearance(old self)
  claim if succeeds { @has_visited(room) and @starts_from(now) }
  claim if succeeds { @is_cleared() == (old self).was_last_exposed_before(now) }
  claim if succeeds and @is_cleared() { @is_uniform() }
  claim if fails { identical(self, old self) }

  @container.check_state(:open)
  room.check_fit_for_inspection()
  @clear(room.id, now)
}

// This is how a container that sailed before its exposure came to light gets off the list.
pub fn Load.pass_island_inspection(edit self, now: EventId) {
  claim succeeds == (@container.state == :sailed and not (old self).has_carrier())
  claim if succeeds { @starts_from(now) }
  claim @differs_only_in_clearance(old self)
  claim if succeeds { @is_cleared() == (old self).was_last_exposed_before(now) }
  claim if succeeds and @is_cleared() { @is_uniform() }
  claim if fails { identical(self, old self) }

  @container.check_state(:sailed)
  @clear(none, now)
}

fn Load.clear(edit self, room_id: RoomId?, now: EventId) {
  if @has_carrier() { fail Refusal.untreated.error() }
  @container.clearance.clear(room_id, now)
  for edit lot in @lots { lot.clearance.clear(room_id, now) }
}

// A treatment reaches all that's in a container, wherever that is, and even if it's sealed.
pub fn Load.treat(edit self) {
  claim succeeds == (old self).has_carrier()
  claim @differs_only_in_clearance(old self)
  claim @container.clearance.is_treated_from(old @container.clearance)
  claim every i in 0..@lots.size { @lots[i].clearance.is_treated_from((old @lots)[i].clearance) }
  claim if succeeds { not @is_cleared() }

  if not @has_carrier() { fail Refusal.not_carrier.error() }
  @container.clearance.treat()
  for edit lot in @lots { lot.clearance.treat() }
}

// Why this may not go on that sailing, if there's a reason.
pub fn Load.obstacle(self, sailing: SailingId) -> Refusal? {
  claim (result is none) == (@container.state != :open and @is_fit_for(sailing))

  if not @is_cleared() { return :not_cleared }
  if @container.state == :open { return :container_open }
  if @lots.any(lot => lot.sailing_id != sailing) { return :not_allocated }
  none
}

pub fn Load.board(edit self, sailing: Sailing, suspects: Suspects) {
  claim @follows_from(old self)
  claim succeeds
    == (old @container.state == :sealed
      and (old self).is_fit_for(sailing.id)
      and not (sailing.is_infested or sailing.is_suspect)
      and suspects.spare(old @container.clearance))
  claim if succeeds {
    @container.state == :aboard and @container.sailing_id == sailing.id and @is_fit_for(sailing.id)
  } else {
    identical(self, old self)
  }

  claim if succeeds { @has_been_aboard(sailing.id) }

  // Neither a known pest nor a suspected one goes aboard in any of the goods.
  claim if succeeds { not @has_carrier() }
  claim if succeeds and (old self).is_uniform() {
    every lot in old @lots { suspects.spare(lot.clearance) }
  }

  if @obstacle(sailing.id) is some(reason) { fail reason.error() }
  @container.check_state(:sealed)
  is_held = suspects.hold(@container.clearance)
  if sailing.reason_to_wait(is_held) is some(reason) { fail reason.error() }
  @container.state = :aboard
  @container.room_id = none
  @container.sailing_id = sailing.id
  @container.clearance.go_aboard(sailing.id)
  for edit lot in @lots { lot.clearance.go_aboard(sailing.id) }
}

pub fn Load.unload(edit self, to: Room, now: EventId) {
  claim @follows_from(old self)
  claim succeeds == (old @container.state == :aboard)
  claim if succeeds {
    @container.state == :sealed and @container.sailing_id is none
  }

  claim if succeeds { @container.room_id == to.id and @has_visited(to) }
  claim if not to.is_infested { @is_cleared() == (old self).is_cleared() }
  claim if succeeds { @container.clearance.outdates_checks_before(now) }

  @container.check_state(:aboard)
  @container.state = :sealed
  @container.room_id = to.id
  @container.sailing_id = none
  @visit(to, is_sealed: true, now)
}

// ## Terms for claims

// This holds the same goods as `earlier`, and nothing is any cleaner.
pub spec fn Load.follows_from(self, earlier: Load) -> Bool {
  @container.clearance.is_no_cleaner_than(earlier.container.clearance)
    and @container.clearance.origin == earlier.container.clearance.origin
    and @container.clearance.contact == earlier.container.clearance.contact
    and @holds_same_goods(earlier)
    and every i in 0..@lots.size { @lots[i].follows_from(earlier.lots[i]) }
}

spec fn Load.holds_same_goods(self, earlier: Load) -> Bool {
  @container.id == earlier.container.id
    and @lots.size == earlier.lots.size
    and every i in 0..@lots.size { @lots[i].differs_only_in_clearance(earlier.lots[i]) }
}

spec fn Load.differs_only_in_clearance(self, earlier: Load) -> Bool {
  identical(@container, Container { ..earlier.container, clearance: @container.clearance })
    and @holds_same_goods(earlier)
}

spec fn Load.was_last_exposed_before(self, event: EventId) -> Bool {
  @container.clearance.exposure < event and every lot in @lots { lot.clearance.exposure < event }
}

// The container and each of its lots agree on being cleared, on any pest, on being carriers, and on
// their trails.
spec fn Load.is_uniform(self) -> Bool {
  every lot in @lots {
    lot.clearance.is_no_cleaner_than(@container.clearance)
      and @container.clearance.is_no_cleaner_than(lot.clearance)
  }
}

spec fn Load.has_nothing_cleared(self) -> Bool {
  not @container.clearance.is_cleared() and every lot in @lots { not lot.clearance.is_cleared() }
}

spec fn Load.has_visited(self, room: Room) -> Bool {
  @container.clearance.has_visited(room) and every lot in @lots { lot.clearance.has_visited(room) }
}

spec fn Load.starts_from(self, event: EventId) -> Bool {
  @container.clearance.starts_from(event)
    and every lot in @lots { lot.clearance.starts_from(event) }
}

spec fn Load.has_been_aboard(self, sailing: SailingId) -> Bool {
  @container.clearance.sailing_trail.has(sailing)
    and every lot in @lots { lot.clearance.sailing_trail.has(sailing) }
}

spec fn Load.is_fit_for(self, sailing: SailingId) -> Bool {
  @container.clearance.was_cleared_after_exposure() and every lot in @lots {
    lot.clearance.was_cleared_after_exposure() and lot.sailing_id == sailing
  }
}
