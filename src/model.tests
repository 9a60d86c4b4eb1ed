// A slow, plain account of the spec, which shares no code with the service. It keeps no trails.
// It remembers where everything was after each step, and judges that whole history with hindsight.

pub type Place = lab | annex | shed | barn | boat | island | bin
pub type Item = rice | tea
pub type Status = cleared | uncleared | pest  // From best to worst.

pub const rooms: [Place; 4] = [:lab, :shed, :barn, :annex]  // In the order that they're added.

fn Place.is_clean_room(self) -> Bool { self is :lab | :annex }

// A thing and a sailing are named by their positions in the model's lists.
pub type SailingNumber = Int

pub type Step =
  | receive(Place, Item)
  | add_bucket(Place)
  | move(Int, Place)
  | seal(Int)
  | open(Int)
  | pack(Int, Int)
  | unpack(Int)
  | split(Int)
  | merge(into: Int, poured: Int)
  | discard(Int)
  | inspect(Int)
  | treat(Int)
  | board(Int, SailingNumber)
  | unload(Int, Place)
  | find_clear(Place)
  | find_pest(Place)
  | find_pest_in(Int)
  | find_boat_clear(SailingNumber)
  | find_boat_pest(SailingNumber)
  | sight(Place)
  | sight_on_boat(SailingNumber)
  | allocate(Int, SailingNumber?)
  | plan(day: Int)
  | reschedule(SailingNumber, Int)
  | order(SailingNumber, Item, Line)
  | depart(SailingNumber)

// An item that isn't ordered has a quantity of 0.
pub data Line { quantity: Int = 0, is_essential: Bool = false }
pub data Sailing { day: Int, has_departed: Bool = false, lines: [Line; 2] = [Line {}; 2] }

// A bucket has no item or quantity. Its sailing is the one it's on, and a lot's is the one it's
// for.
pub data Thing {
  is_bucket: Bool,
  place: Place,
  item: Item? = none,
  quantity: Int = 0,
  sailing: SailingNumber? = none,
  inside: Int? = none,
  is_sealed: Bool = false,
  is_carrier: Bool = false,
  discarded_in: Place? = none,
}

pub fn Thing.is_ashore(self) -> Bool { rooms.has(@place) }

pub fn Thing.was_poured_away(self) -> Bool { @place == :bin and @discarded_in is none }

fn Thing.is_cargo_of(self, sailing: SailingNumber) -> Bool {
  @place is :boat | :island and @sailing == sailing
}

// If the step found a pest, `pest_room` and `boats` are what it counts against, and `exposed` what
// it reached. `suspects` and `suspect_boats` are the places that the step made suspect.
data Frame {
  step: Step,
  things: List<Thing>,
  pest_room: Place? = none,
  boats: List<SailingNumber> = [],
  exposed: List<Int> = [],
  suspects: List<Place> = [],
  suspect_boats: List<SailingNumber> = [],
}

// The room that this step brought a carrier into.
fn Frame.carrier_place(self) -> Place? {
  match @step {
    :move(i, room) | :unload(i, room) if @things[i].is_carrier => room
    else => none
  }
}

pub type Model {
  pub readonly things: List<Thing> = [],
  pub readonly sailings: List<Sailing> = [],
  history: List<Frame> = [],
}

pub fn Model.new() -> Model { Model {} }

pub const lot_size = 4

pub fn Model.allows(self, step: Step) -> Bool {
  match step {
    :receive(_, _) | :add_bucket(_) | :find_pest(_) | :plan(_) => true
    :find_clear(room) => not @things.any(thing => thing.is_carrier and thing.place == room)
    :find_boat_pest(_) | :sight(_) => true
    :move(i, _) => @things[i].inside is none and @things[i].is_ashore()
    :seal(i) => not @things[i].is_sealed
    :open(i) => @things[i].is_sealed and @things[i].is_ashore()
    :pack(i, bucket) => @things[i].inside is none
      and not @things[bucket].is_sealed
      and @things[i].place == @things[bucket].place
    :unpack(i) => @things[i].inside is not none and not @things[i].is_sealed
    :split(i) => @things[i].inside is none and @things[i].quantity > 1
    :merge(i, poured) => i != poured
      and @things[i].inside is none
      and @things[poured].inside is none
      and @things[i].place == @things[poured].place
      and @things[i].item == @things[poured].item
      and @things[i].sailing == @things[poured].sailing
    :discard(i) | :find_pest_in(i) => @things[i].inside is none
    :treat(i) => @things[i].inside is none and @things[i].is_carrier
    :inspect(i) if @things[i].is_carrier => false
    :inspect(i) if @things[i].place == :island => @things[i].is_bucket
    :inspect(i) => @things[i].inside is none
      and not @things[i].is_sealed
      and @things[i].place.is_clean_room()
      and not @had_pest(@things[i].place, @history.size - 1)
    :board(i, sailing) => @is_upcoming(sailing)
      and @things[i].is_ashore()
      and @may_sail(i, sailing, @statuses(), @held())
    :find_boat_clear(sailing) => @is_upcoming(sailing)
      and not @things.any(thing => thing.is_carrier and thing.is_cargo_of(sailing))
    :sight_on_boat(sailing) => @is_upcoming(sailing)
    :unload(i, _) => @things[i].place == :boat
    :allocate(i, none) => @things[i].is_ashore()
    :allocate(i, some(sailing)) => @things[i].is_ashore() and @is_upcoming(sailing)
    :reschedule(sailing, _) | :order(sailing, _, _) => @is_upcoming(sailing)
    :depart(sailing) => @is_upcoming(sailing)
      and not @has_uncleared_cargo(sailing, @statuses())
      and not @is_infested(sailing)
      and not @is_kept_in_port(sailing, @held())
  }
}

pub fn Model.which(self, is_wanted: fn(Thing) -> Bool) -> List<Int> {
  List.filled_by(@things.size, i => i).filter(i => is_wanted(@things[i]))
}

pub fn Model.is_upcoming(self, sailing: SailingNumber) -> Bool {
  not @sailings[sailing].has_departed
}

pub fn Model.has_uncleared_cargo(self, sailing: SailingNumber, statuses: [Status]) -> Bool {
  aboard = @which(thing => thing.place == :boat and thing.sailing == sailing)
  aboard.any(i => statuses[i] != :cleared)
}

pub fn Model.is_kept_in_port(self, sailing: SailingNumber, held: [Bool]) -> Bool {
  @is_boat_suspect(sailing) or @which(thing => thing.is_cargo_of(sailing)).any(i => held[i])
}

fn Model.may_sail(
  self,
  bucket: Int,
  sailing: SailingNumber,
  statuses: [Status],
  held: [Bool],
) -> Bool {
  goods = @which(thing => thing.inside == bucket)
  has_to_wait = @is_infested(sailing) or @is_boat_suspect(sailing) or held[bucket]
  @things[bucket].is_sealed
    and not (@is_upcoming(sailing) and has_to_wait)
    and statuses[bucket] == :cleared
    and goods.all(i => statuses[i] == :cleared and @things[i].sailing == sailing)
}

pub fn Model.apply(edit self, step: Step) {
  match step {
    :receive(place, item) =>
      @things.push(Thing { is_bucket: false, place, item, quantity: lot_size })
    :add_bucket(place) => @things.push(Thing { is_bucket: true, place })
    :move(i, place) => @things[i].place = place
    :seal(i) => @things[i].is_sealed = true
    :open(i) => @things[i].is_sealed = false
    :pack(i, bucket) => {
      @things[i].inside = bucket
      if @things[i].is_carrier { @things[bucket].is_carrier = true }
    }
    :find_pest_in(i) => @things[i].is_carrier = @things[i].place != :bin
    :treat(i) => @things[i].is_carrier = false
    :unpack(i) => @things[i].inside = none
    :split(i) => {
      @things[i].quantity -= 1
      @things.push(Thing { ..@things[i], quantity: 1 })
    }
    :merge(i, poured) => {
      @things[i].quantity += @things[poured].quantity
      if @things[poured].is_carrier { @things[i].is_carrier = true }
      @things[poured] = Thing { is_bucket: false, place: :bin }
    }
    :board(i, sailing) => @things[i] = Thing { ..@things[i], place: :boat, sailing }
    :unload(i, place) => @things[i] = Thing { ..@things[i], place, sailing: none }
    :allocate(i, sailing) => @things[i].sailing = sailing
    :plan(day) => @sailings.push(Sailing { day })
    :reschedule(sailing, day) => @sailings[sailing].day = day
    :order(sailing, item, line) => @sailings[sailing].lines[Int(item)] = line
    :depart(sailing) => {
      @sailings[sailing].has_departed = true
      for edit thing in @things {
        if thing.sailing != sailing { continue }
        if thing.place == :boat { thing.place = :island } else { thing.sailing = none }
      }
    }
    :discard(i) => @things[i] = Thing {
      is_bucket: false,
      place: :bin,
      discarded_in: @things[i].place,
    }
    :inspect(_) | :find_clear(_) | :find_pest(_) => {}
    :find_boat_clear(_) | :find_boat_pest(_) | :sight(_) | :sight_on_boat(_) => {}
  }

  for i in 0..@things.size {
    bucket = @things[@things[i].inside else continue]
    @things[i].place = bucket.place
    @things[i].is_sealed = bucket.is_sealed
    @things[i].is_carrier = bucket.is_carrier
  }

  suspects: List<Place> = if step is :sight(room) { [room] } else { [] }
  suspect_boats: List<SailingNumber> = if step is :sight_on_boat(n) { [n] } else { [] }
  @history.push(Frame { step, things: @things, suspects, suspect_boats })
  if step is :find_pest(_) | :find_pest_in(_) | :find_boat_pest(_) { @trace_new_pest(step) }
}

// ## Following a pest

// Which things would carry a pest now, if it had been in the given things at the given times.
fn Model.reach(self, had_pest: fn(Int, Int) -> Bool) -> List<Bool> {
  var carries = List<Bool>()
  for time, frame in @history {
    carries.grow_to(frame.things.size, frame.step is :split(i) and carries[i])
    if frame.step is :merge(i, poured) and carries[poured] { carries[i] = true }
    for i, thing in frame.things {
      if frame.step == :inspect(thing.inside else i) { carries[i] = false }
      if had_pest(time, i) { carries[i] = true }
    }

    for i, thing in frame.things {
      if carries[i] { carries[thing.inside else i] = true }
    }

    for i, thing in frame.things { carries[i] = carries[thing.inside else i] }
  }

  carries
}

fn Model.last_time_of(self, step: Step) -> Int {
  @history.find_last_where(frame => frame.step == step) else 0
}

pub fn Model.reach_from_room(self, room: Place) -> List<Bool> {
  start = @last_time_of(:find_clear(room))
  @reach((time, i) => time >= start and @history[time].things[i].place == room)
}

pub fn Model.reach_from_boat(self, sailing: SailingNumber) -> List<Bool> {
  start = @last_time_of(:find_boat_clear(sailing))
  @reach((time, i) => {
    thing = @history[time].things[i]
    time >= start and thing.place == :boat and thing.sailing == sailing
  })
}

// Where a pest that's found in this thing has been, as pairs of a time and a thing.
fn Model.past_of(self, thing: Int) -> List<(Int, Int)> {
  var past = List<(Int, Int)>(), hosts = Set.of([thing])
  for time in reverse 0..@history.size {
    for host in hosts { past.push((time, host)) }
    hosts = Set.of(hosts.keys().flat_map(host => @hosts_before(time, host)))
  }

  past
}

// Where a pest that was in `host` after that step may have been just before it.
fn Model.hosts_before(self, time: Int, host: Int) -> List<Int> {
  frame = @history[time]
  is_new = time == 0 or host == @history[time - 1].things.size
  match frame.step {
    :inspect(i) if i == (frame.things[host].inside else host) => []
    :split(whole) if is_new => [whole]
    :merge(i, poured) if i == host => [host, poured]
    else => if is_new { [] } else { [host] }
  }
}

pub fn Model.reach_from_thing(self, found_in: Int) -> List<Bool> {
  hosts = [found_in] + @which(thing => thing.inside == found_in)
  past = Set.of(hosts.flat_map(host => @past_of(host)))
  @reach((time, i) => past.has((time, i)))
}

// The room that a pest which is found in this thing counts against.
fn Model.room_for(self, found_in: Int) -> Place? {
  thing = @things[found_in]
  if thing.is_ashore() { return thing.place }
  room = try thing.discarded_in
  if @last_time_of(:find_clear(room)) > @last_time_of(:discard(found_in)) { none } else { room }
}

fn Model.trace_new_pest(edit self, step: Step) {
  pest_room: Place? = match step {
    :find_pest(room) => room
    :find_pest_in(i) => @room_for(i)
    else => none
  }

  var boats = List<SailingNumber>(), reaches = List<List<Bool>>()
  if pest_room is some(room) { reaches.push(@reach_from_room(room)) }
  if step is :find_pest_in(i) { reaches.push(@reach_from_thing(i)) }
  for sailing in 0..@sailings.size {
    var reach = @reach_from_boat(sailing)
    for i in @which(thing => thing.is_cargo_of(sailing)) { reach[i] = true }
    if step == :find_boat_pest(sailing) or (step is :find_pest_in(i) and reach[i]) {
      boats.push(sailing)
      reaches.push(reach)
    }
  }

  suspects = rooms.filter(room => {
    step is :find_pest_in(i) and pest_room != room and @reach_from_room(room)[i]
  })

  // It's too late for a suspect room to hold what has sailed.
  for room in suspects {
    reach = @reach_from_room(room)
    reaches.push(List.filled_by(@things.size, i => reach[i] and @things[i].place == :island))
  }

  exposed = @which(thing => thing.place != :bin).filter(i => reaches.any(reach => reach[i]))
  suspect_boats = List.filled_by(@sailings.size, n => n).filter(n => {
    step is :find_pest_in(i)
      and @is_upcoming(n)
      and not boats.has(n)
      and not @links_to_boat(i, n).is_empty()
  })

  @history[@history.size - 1] = Frame {
    step,
    things: @things,
    pest_room,
    boats,
    exposed,
    suspects,
    suspect_boats,
  }
}

// The things that a pest in this one has reached, and that have the boat on their sailing trail.
// Throwing one out hides nothing, but a lot that was poured away is now part of another.
pub fn Model.links_to_boat(self, found_in: Int, sailing: SailingNumber) -> List<Int> {
  (touched, was_aboard) = (@reach_from_thing(found_in), @reach_from_boat(sailing))
  @which(thing => not thing.was_poured_away()).filter(i => touched[i] and was_aboard[i])
}

// What the last step exposed, if it found a pest.
pub fn Model.newly_exposed(self) -> List<Int> { @history[@history.size - 1].exposed }

pub fn Model.boats_of_new_pest(self) -> List<SailingNumber> { @history[@history.size - 1].boats }

pub fn Model.newly_suspect_boats(self) -> List<SailingNumber> {
  @history[@history.size - 1].suspect_boats
}

pub fn Model.is_infested(self, sailing: SailingNumber) -> Bool {
  @history[@last_time_of(:find_boat_clear(sailing))..].any(frame => frame.boats.has(sailing))
}

pub fn Model.is_suspect(self, room: Place) -> Bool {
  @history[@last_time_of(:find_clear(room))..].any(frame => frame.suspects.has(room))
}

pub fn Model.is_boat_suspect(self, sailing: SailingNumber) -> Bool {
  since_check = @history[@last_time_of(:find_boat_clear(sailing))..]
  since_check.any(frame => frame.suspect_boats.has(sailing))
}

// Whether a pest in some suspect place would have reached each thing.
pub fn Model.held(self) -> List<Bool> {
  var reaches = rooms.filter(room => @is_suspect(room)).map(room => @reach_from_room(room))
  for sailing in 0..@sailings.size {
    if @is_boat_suspect(sailing) { reaches.push(@reach_from_boat(sailing)) }
  }

  List.filled_by(@things.size, i => reaches.any(reach => reach[i]))
}

// The room, if the last step found a pest in one.
pub fn Model.room_of_new_pest(self) -> Place? { (try @history.last()).pest_room }

// Whether a pest was found there, earlier or later, or a carrier was brought there earlier, with no
// clear check in between.
fn Model.had_pest(self, place: Place, time: Int) -> Bool {
  start = @history[..time + 1].find_last_where(frame => frame.step == :find_clear(place)) else -1
  if @history[start + 1..time + 1].any(frame => frame.carrier_place() == place) { return true }
  for frame in @history[start + 1..] {
    if frame.step == :find_clear(place) { return false }
    if frame.pest_room == place { return true }
  }

  false
}

fn worse(a: Status, b: Status) -> Status {
  if Int(a) > Int(b) { a } else { b }
}

pub fn Model.statuses(self) -> List<Status> {
  var statuses = List<Status>()
  for time, frame in @history {
    statuses.grow_to(
      frame.things.size,
      if frame.step is :split(i) { statuses[i] } else { :uncleared },
    )

    if frame.step is :merge(i, poured) { statuses[i] = worse(statuses[i], statuses[poured]) }
    infested = rooms.filter(room => @had_pest(room, time))
    for i, thing in frame.things {
      if frame.step == :inspect(thing.inside else i) { statuses[i] = :cleared }
      if not thing.place.is_clean_room() and not thing.is_sealed {
        statuses[i] = worse(statuses[i], :uncleared)
      }

      if infested.has(thing.place) or frame.exposed.has(i) { statuses[i] = :pest }
    }

    // A bucket and all that's in it are as bad as the worst of them.
    for i, thing in frame.things {
      if thing.inside is some(bucket) { statuses[bucket] = worse(statuses[bucket], statuses[i]) }
    }

    for i, thing in frame.things { statuses[i] = statuses[thing.inside else i] }
  }

  statuses
}

// ## What the service should show

// Each item's requested, cleared, awaiting, missing and surplus, handed out a unit at a time.
pub fn Model.order(self, sailing: SailingNumber, statuses: [Status]) -> List<(Item, List<Int>)> {
  Item.all.filter_map(item => {
    lots = @which(thing => thing.item == item and thing.sailing == sailing)
    units = lots
      .flat_map(i => List.filled(@things[i].quantity, statuses[i]))
      .sorted_by(status => Int(status))
    requested = @sailings[sailing].lines[Int(item)].quantity
    if requested == 0 and units.is_empty() { return none }
    used = units.first_items(requested)
    (cleared, awaiting) =
      (used.count(unit => unit == :cleared), used.count(unit => unit != :cleared))
    numbers: List<Int> = [
      requested,
      cleared,
      awaiting,
      requested - used.size,
      units.size - used.size,
    ]
    some((item, numbers))
  })
}

// The buckets that are on this sailing or hold goods for it, and whether each may go.
pub fn Model.decisions(
  self,
  sailing: SailingNumber,
  statuses: [Status],
  held: [Bool],
) -> Map<Int, Bool> {
  var decisions = Map<Int, Bool>()
  for i in @which(thing => thing.sailing == sailing) {
    bucket = @things[i].inside else i
    if @things[bucket].is_bucket {
      decisions[bucket] = @may_sail(bucket, sailing, statuses, held)
    }
  }

  decisions
}

pub type Priority = next_sailing_essential | on_island | allocated | spare  // Most urgent first.

// How soon one thing is needed.
data Need { priority: Priority, day: Int = 0, is_essential: Bool = false }

fn Need.rank(self) -> (Int, Int, Bool) { (Int(@priority), @day, not @is_essential) }

fn Model.is_next(self, sailing: Sailing) -> Bool {
  @sailings.all(other => other.has_departed or other.day >= sailing.day)
}

fn Model.need_for(self, thing: Thing) -> Need {
  sailing = @sailings[thing.sailing else return Need { priority: :spare }]
  is_essential = thing.item is some(item) and sailing.lines[Int(item)].is_essential
  priority: Priority = if sailing.has_departed {
    :on_island
  } else if @is_next(sailing) and is_essential {
    :next_sailing_essential
  } else {
    :allocated
  }

  Need { priority, day: sailing.day, is_essential }
}

// The exposed buckets and loose lots, in order. In a tie, buckets come first, and then the oldest.
pub fn Model.reinspections(self, statuses: [Status]) -> List<(Int, Priority)> {
  var jobs = List<(Int, Need)>()
  for i, thing in @things {
    if statuses[i] != :pest or thing.inside is not none or thing.place == :bin { continue }
    var need = @need_for(thing)
    for lot in @things {
      if lot.inside == i and @need_for(lot).rank() < need.rank() { need = @need_for(lot) }
    }

    jobs.push((i, need))
  }

  jobs.sort_by(((i, need)) => (need.rank(), not @things[i].is_bucket))
  jobs.map(((i, need)) => (i, need.priority))
}

pub type Site = room(Place) | boat(SailingNumber)

// `time` is that of the last step that made it suspect or infested.
pub data ToCheck { site: Site, is_suspect: Bool, is_infested: Bool, time: Int, is_urgent: Bool }

// The sort is stable, so in a tie rooms come before boats, each in the order of their lists.
pub fn Model.places_to_check(self, statuses: [Status]) -> List<ToCheck> {
  needed = @which(thing => @need_for(thing).priority == :next_sailing_essential)
    .filter(i => statuses[i] == :cleared)
  var places = List<ToCheck>()
  for room in rooms {
    time = @history.find_last_where(frame => {
      frame.suspects.has(room) or frame.pest_room == room or frame.carrier_place() == room
    }) else continue

    (is_suspect, is_infested) = (@is_suspect(room), @had_pest(room, @history.size - 1))
    is_urgent = is_suspect and needed.any(i => @reach_from_room(room)[i])
    places.push(ToCheck { site: :room(room), is_suspect, is_infested, time, is_urgent })
  }

  for n, sailing in @sailings {
    if sailing.has_departed { continue }
    time = @history.find_last_where(frame => frame.boats.has(n) or frame.suspect_boats.has(n))
      else continue

    (is_suspect, is_infested) = (@is_boat_suspect(n), @is_infested(n))
    is_urgent = @is_next(sailing) or (is_suspect and needed.any(i => @reach_from_boat(n)[i]))
    places.push(ToCheck { site: :boat(n), is_suspect, is_infested, time, is_urgent })
  }

  places.retain(place => place.is_suspect or place.is_infested)
  places.sorted_by(place => (not place.is_urgent, place.time))
}
