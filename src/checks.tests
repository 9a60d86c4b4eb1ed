import keys { KeyChecks }
import tasks
import server/scenarios
import server/test_db
import ./scene { Depot, Thing, add_bucket, add_person, clear, refusal, warden, with_depot }

with scenarios
with Keys, KeyChecks = scene.test_keys()

test "goods are cleared only by an inspector, in a clean room, with the lid off" {
  with_depot(depot => {
    (lot, bucket) = (depot.receive(5, depot.shed), add_bucket("B1", depot.shed))
    for thing in [lot, bucket] {
      expect refusal("{thing.path}/checks", clear) == "not_a_clean_room"
    }

    lot.pack(bucket)
    bucket.seal()
    bucket.move(depot.lab)
    expect refusal("{lot.path}/checks", clear) == "lot_packed"
    expect refusal("{bucket.path}/checks", clear) == "container_sealed"
    bucket.open()
    expect add_person("pat", "packer").post("{bucket.path}/checks", clear).status() == 403
    expect add_person("ines", "inspector").post("{bucket.path}/checks", clear).status() == 201
    expect lot.status() == "cleared" and bucket.status() == "cleared"
  })
}

test "opening a bucket cancels its clearance, except in a clean room" {
  with_depot(depot => {
    (bucket, lot) = depot.cleared_bucket("B1")
    bucket.open()
    bucket.seal()
    bucket.move(depot.shed)
    expect bucket.status() == "cleared" and lot.status() == "cleared"
    bucket.open()
    bucket.seal()
    bucket.move(depot.lab)
    expect bucket.status() == "outside_clean_room" and lot.status() == "outside_clean_room"
  })
}

test "taking unchecked goods out again doesn't bring a clearance back" {
  with_depot(depot => {
    (bucket, lot) = depot.cleared_bucket("B1")
    unchecked = depot.receive(1, depot.lab)
    bucket.open()
    unchecked.pack(bucket)
    unchecked.unpack()
    for thing in [bucket, lot] { expect thing.status() == "packed_with_uncleared" }
  })
}

test "a pest in the goods closes the clean room until its next clear check" {
  with_depot(depot => {
    (bucket, _) = depot.cleared_bucket("B1")
    lot = depot.receive(1, depot.lab)
    scene.act("{lot.path}/checks", `{"result":"pest","note":"Ants"}`)
    expect warden().get("/events?lot_id={lot.id}").text_at("items.1.note") == "Ants"
    expect bucket.status() == "pest" and refusal("{lot.path}/checks", clear) == "room_infested"
    lot.treat()
    scene.clear_room(depot.lab)
    expect lot.status() == "pest"
    lot.pass()
    expect lot.status() == "cleared"
  })
}

test "a check that names the exposure it saw doesn't clear a later one" {
  with_depot(depot => {
    (bucket, lot) = (add_bucket("B1", depot.lab), depot.receive(1, depot.lab))
    stale = [bucket, lot].map(thing => thing.check_path())
    lot.pack(bucket)
    lot.unpack()
    for path in stale { expect refusal(path, clear) == "exposed_since" }
    for thing in [bucket, lot] {
      scene.act(thing.check_path(), clear)
      expect thing.status() == "cleared"
    }
  })
}

test "a check that names the exposure it saw doesn't vouch for cleared goods that were added later" {
  with_depot(depot => {
    (carrier, rice) = depot.cleared_bucket("A")
    for room in [depot.shed, depot.lab] { carrier.move(room) }
    carrier.open()
    rice.unpack()

    bucket = add_bucket("B", depot.lab)
    begun = bucket.check_path()
    rice.pack(bucket)
    expect refusal(begun, clear) == "exposed_since"
    scene.report_pest("/rooms/{depot.shed}")
    expect rice.status() == "pest" and bucket.status() == "pest"
  })
}

// What others may do between an inspection and its being recorded. Each ends in the lab, lid off.
type Meanwhile =
  | nothing
  | reseal
  | trip_to_store
  | trip_to_annex
  | meet_cleared
  | meet_unchecked
  | other_check

fn Thing.is_bucket(self) -> Bool { @path.starts_with("/containers") }

fn Depot.interfere(self, annex: Int, thing: Thing, how: Meanwhile) {
  match how {
    :nothing => {}
    :other_check => thing.pass()
    :reseal => thing.carry([])
    :trip_to_store => thing.carry([@shed, @lab])
    :trip_to_annex => thing.carry([annex, @lab])
    :meet_cleared | :meet_unchecked => {
      (bucket, lot) = @cleared_bucket(new_label())
      for room in [@barn, @lab] { bucket.move(room) }
      bucket.open()
      if how == :meet_unchecked { @receive(1, @lab).pack(bucket) }
      lot.unpack()
      (goods, into) = if thing.is_bucket() { (lot, thing) } else { (thing, bucket) }
      goods.pack(into)
      if not thing.is_bucket() { thing.unpack() }
    }
  }
}

fn Thing.carry(self, rooms: [Int]) {
  if @is_bucket() { @seal() }
  for room in rooms { @move(room) }
  if @is_bucket() { @open() }
}

fn new_label() -> Text {
  test_db.rows("select 'B' || count(*) from container")[0][0] else ""
}

test "a check that's recorded late leaves nothing cleaner than it would have on time" {
  set_time_limit(5m)
  (is_bucket, starts_cleared, first) = (each(true, false), each(true, false), each(Meanwhile.all))
  with_depot(depot => {
    annex = scene.add_room("Annex", "clean")
    pairs = Meanwhile.all.map(second => {
      twins = List.filled_by(2, _ => {
        if is_bucket { add_bucket(new_label(), depot.lab) } else { depot.receive(1, depot.lab) }
      })

      if starts_cleared {
        for twin in twins { twin.pass() }
      }

      scene.act(twins[0].check_path(), clear)
      begun = twins[1].check_path()
      for twin in twins {
        for how in [first, second] { depot.interfere(annex, twin, how) }
      }

      reply = warden().post(begun, clear)
      if [first, second].all(how => how is :nothing | :reseal | :other_check) {
        expect reply.status() == 201 and twins[1].status() == "cleared"
      } else {
        expect reply.status() == 201 or reply.text_at("code") == "exposed_since"
      }

      (copy twins[0], copy twins[1])
    })

    for room in [depot.shed, depot.barn, annex] {
      scene.report_pest("/rooms/{room}")
      for (prompt, late) in pairs {
        if late.status() == "cleared" { expect prompt.status() == "cleared" }
        if prompt.status() == "pest" { expect late.status() == "pest" }
      }
    }
  })
}

// ## Late checks of rooms and boats

test "a clear check that began before a pest was reported doesn't reopen a room or a boat" {
  with_depot(depot => {
    sailing = scene.add_sailing(scene.add_island("Skua"), 10)
    place = each("/rooms/{depot.shed}", "/sailings/{sailing}")
    at_first = scene.place_field(place, "pest_event")
    reported = scene.act("{place}/checks", scene.pest).json_at("event")
    expect refusal("{place}/checks?pest_event=0", clear) == "pest_since"
    expect scene.is_infested(place)
    expect at_first == "0" and scene.place_field(place, "pest_event") == reported

    scene.act("{place}/checks?pest_event={reported}", clear)
    expect not scene.is_infested(place) and scene.place_field(place, "pest_event") == reported
  })
}

// What may be recorded about a place while it's being checked.
type News = nothing | pest_there | pest_in_goods | pest_elsewhere | clear_check

test "a place's clear check is refused exactly if a pest has counted against it since it began" {
  set_time_limit(5m)
  (is_boat, before) = (each(true, false), each(News.all))
  with_depot(depot => {
    island = scene.add_island("Skua")
    for (first, second) in News.all.flat_map(a => News.all.map(b => (a, b))) {
      (store, sailing) = (scene.add_room(new_label(), "store"), scene.add_sailing(island, 10))
      place: Text = if is_boat { "/sailings/{sailing}" } else { "/rooms/{store}" }
      bucket = depot.boarded_bucket(new_label(), depot.barn, sailing)
      if not is_boat { bucket.unload(store) }

      var latest = "0", begun = ""
      for i, news in [before, first, second] {
        match news {
          :nothing => {}
          :pest_there => latest = scene.act("{place}/checks", scene.pest).json_at("event")
          :pest_in_goods => {
            latest = scene.act("{bucket.path}/checks", scene.pest).json_at("event")
            bucket.treat()
          }
          :pest_elsewhere => { scene.report_pest("/rooms/{depot.shed}") }
          :clear_check => { scene.act("{place}/checks", clear) }
        }

        if i == 0 { begun = "{place}/checks?pest_event={latest}" }
      }

      expect scene.place_field(place, "pest_event") == latest
      if [first, second].any(news => news is :pest_there | :pest_in_goods) {
        was = (scene.is_infested(place), scene.place_field(place, "last_clear_check"))
        expect refusal(begun, clear) == "pest_since"
        expect (scene.is_infested(place), scene.place_field(place, "last_clear_check")) == was
      } else {
        scene.act(begun, clear)
        expect not scene.is_infested(place)
      }

      // A pest in the bucket made these suspect, which would hold the next one.
      for room in [depot.lab, depot.barn] { scene.clear_room(room) }
    }
  })
}

test "only a clear is held to the number, and then any other is refused" {
  with_depot(depot => {
    sailing = scene.add_sailing(scene.add_island("Skua"), 10)
    place = each("/rooms/{depot.shed}", "/sailings/{sailing}")
    for number in [-1, 1, 1000] {
      expect refusal("{place}/checks?pest_event={number}", clear) == "pest_since"
      scene.act("{place}/checks?pest_event={number}", scene.pest)
    }

    expect warden().post("{place}/checks?pest_event=", clear).status() == 400
    scene.act("{place}/checks", clear)
    expect not scene.is_infested(place)
  })
}

test "a place is infested if a pest is reported as its check is recorded, whichever comes first" {
  with_depot(depot => {
    sailing = scene.add_sailing(scene.add_island("Skua"), 10)
    (place, reporter) = (each("/rooms/{depot.shed}", "/sailings/{sailing}"), each(0, 1))
    _ = tasks.map_index(2, i => if i == reporter {
      _ = scene.report_pest(place)
    } else {
      expect warden().post("{place}/checks?pest_event=0", clear).status() is 201 | 409
    })

    expect scene.is_infested(place)
  })
}

// ## Mistakes in a check's query

test "a clear check of a lot or a bucket takes no name but exposure_event" {
  with_depot(depot => {
    for thing in [depot.receive(5, depot.lab), add_bucket("B1", depot.lab)] {
      for query in ["exposure=1", "pest_event=0"] {
        expect warden().post("{thing.path}/checks?{query}", clear).status() == 400
      }

      expect thing.status() == "unchecked"
      thing.pass()
    }
  })
}

test "a clear check of a place takes no name but pest_event, though a pest report does" {
  with_depot(depot => {
    sailing = scene.add_sailing(scene.add_island("Skua"), 10)
    place = each("/rooms/{depot.shed}", "/sailings/{sailing}")
    path = "{place}/checks?exposure_event=0"
    expect warden().post(path, scene.pest).status() == 201
    expect warden().post(path, clear).status() == 400 and scene.is_infested(place)
  })
}

// What a caller might write in place of that name.
fn mistakes_for(name: Str) -> List<Text> {
  others: List<Text> = ["pest_event", "exposure_event", "limit", "", "%ff", name.upper_ascii()]
  dropped = List.filled_by(name.size, i => "{name[..i]}{name[i + 1..]}")
  added = ["s", "+", "%5B%5D", ".0", ";"].flat_map(mark => ["{name}{mark}", "{mark}{name}"])
  (others + dropped + added).filter(wrong => wrong != name)
}

test "a wrong name anywhere in its query stops a clear check, and never a pest report" {
  with_depot(depot => {
    sailing = scene.add_sailing(scene.add_island("Skua"), 10)
    places: List<Text> = ["/rooms/{depot.shed}", "/sailings/{sailing}"]
    things = [depot.receive(5, depot.lab), add_bucket("B1", depot.lab)]
    which = each(0..4)
    (path, name, number) = if which < 2 {
      (places[which], "pest_event", 0)
    } else {
      thing = things[which - 2]
      (thing.path, "exposure_event", thing.show().int_at("clearance.exposure_event"))
    }

    right = "{name}={number}"
    queries = mistakes_for(name)
        .flat_map(wrong => ["{wrong}={number}", "{wrong}=&{right}", "{right}&{wrong}={number}"])
      + ["{number}", "{right}&late"]

    before = scene.latest_event()
    for query in queries {
      expect warden().post("{path}/checks?{query}", clear).status() == 400
    }

    expect scene.latest_event() == before

    // These are all just the right name, or none.
    for query in [right.replace("_", "%5F"), "&{right}&", ""] {
      scene.act("{path}/checks?{query}", clear)
    }

    for query in queries { scene.act("{path}/checks?{query}", scene.pest) }
  })
}
