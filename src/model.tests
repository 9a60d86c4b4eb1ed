// A slow, plain account of the spec, which shares no code with the service. It keeps no trails.
// It remembers where everything was after each step, and judges that whole history with hindsight.

pub type Place = lab | annex | shed | barn | boat | bin
pub type Status = cleared | uncleared | pest  // From best to worst.

fn Place.is_clean_room(self) -> Bool { self is :lab | :annex }

// A number is a thing's position in `things`.
pub type Step =
  | receive(Place)
  | add_bucket(Place)
  | move(Int, Place)
  | seal(Int)
  | open(Int)
  | pack(Int, Int)
  | unpack(Int)
  | split(Int)
  | discard(Int)
  | inspect(Int)
  | board(Int)
  | unload(Int, Place)
  | find_clear(Place)
  | find_pest(Place)
  | find_pest_in(Int)

// A bucket has no quantity.
pub data Thing {
  is_bucket: Bool,
  place: Place,
  quantity: Int = 0,
  inside: Int? = none,
  is_sealed: Bool = false,
}

data Frame { step: Step, things: List<Thing> }

// Where a pest was found in this step, whether in the place itself or in something there.
fn Frame.pest_place(self) -> Place? {
  match @step {
    :find_pest(place) => place
    :find_pest_in(i) => @things[i].place
    else => none
  }
}

pub type Model { pub readonly things: List<Thing> = [], history: List<Frame> = [] }

pub fn Model.new() -> Model { Model {} }

pub const lot_size = 4

pub fn Model.allows(self, step: Step) -> Bool {
  match step {
    :receive(_) | :add_bucket(_) | :find_clear(_) | :find_pest(_) => true
    :move(i, _) => @things[i].inside is none and @things[i].place != :boat
    :seal(i) => not @things[i].is_sealed
    :open(i) => @things[i].is_sealed and @things[i].place != :boat
    :pack(i, bucket) => @things[i].inside is none
      and not @things[bucket].is_sealed
      and @things[i].place == @things[bucket].place
    :unpack(i) => @things[i].inside is not none and not @things[i].is_sealed
    :split(i) => @things[i].inside is none and @things[i].quantity > 1
    :discard(i) | :find_pest_in(i) => @things[i].inside is none
    :inspect(i) => @things[i].inside is none
      and not @things[i].is_sealed
      and @things[i].place.is_clean_room()
      and not @had_pest(@things[i].place, @history.size - 1)
    :board(i) => @things[i].is_sealed and @things[i].place != :boat and @statuses()[i] == :cleared
    :unload(i, _) => @things[i].place == :boat
  }
}

pub fn Model.apply(edit self, step: Step) {
  match step {
    :receive(place) => @things.push(Thing { is_bucket: false, place, quantity: lot_size })
    :add_bucket(place) => @things.push(Thing { is_bucket: true, place })
    :move(i, place) | :unload(i, place) => @things[i].place = place
    :seal(i) => @things[i].is_sealed = true
    :open(i) => @things[i].is_sealed = false
    :pack(i, bucket) => @things[i].inside = bucket
    :unpack(i) => @things[i].inside = none
    :split(i) => {
      @things[i].quantity -= 1
      @things.push(Thing { ..@things[i], quantity: 1 })
    }
    :board(i) => @things[i].place = :boat
    :discard(i) => @things[i] = Thing { is_bucket: false, place: :bin }
    :inspect(_) | :find_clear(_) | :find_pest(_) | :find_pest_in(_) => {}
  }

  for i in 0..@things.size {
    bucket = @things[@things[i].inside else continue]
    @things[i].place = bucket.place
    @things[i].is_sealed = bucket.is_sealed
  }

  @history.push(Frame { step, things: @things })
}

// The room, if the last step found a pest in one.
pub fn Model.room_of_new_pest(self) -> Place? {
  place = try (try @history.last()).pest_place()
  if place == :boat { none } else { place }
}

// Whether a pest was found there, earlier or later, with no clear check in between.
fn Model.had_pest(self, place: Place, time: Int) -> Bool {
  start = @history[..time + 1].find_last_where(frame => frame.step == :find_clear(place)) else -1
  for frame in @history[start + 1..] {
    if frame.step == :find_clear(place) { return false }
    if frame.pest_place() == place { return true }
  }

  false
}

fn worse(a: Status, b: Status) -> Status {
  if Int(a) > Int(b) { a } else { b }
}

pub fn Model.statuses(self) -> List<Status> {
  var statuses = List<Status>()
  for time, frame in @history {
    statuses.grow_to(
      frame.things.size,
      if frame.step is :split(i) { statuses[i] } else { :uncleared },
    )

    // The boat has no clear checks, so a pest counts against what's on it at the time.
    infested = Place.all.filter(place => if place == :boat { frame.pest_place() == place } else { @had_pest(place, time) })
    for i, thing in frame.things {
      if frame.step == :inspect(thing.inside else i) { statuses[i] = :cleared }
      if not thing.place.is_clean_room() and not thing.is_sealed {
        statuses[i] = worse(statuses[i], :uncleared)
      }

      if infested.has(thing.place) { statuses[i] = :pest }
    }

    for i, thing in frame.things {
      for j, other in frame.things {
        if (thing.inside else i) == (other.inside else j) {
          statuses[i] = worse(statuses[i], statuses[j])
        }
      }
    }
  }

  statuses
}
