import keys { KeyChecks }
import server/scenarios
import ./scene {
  act, clear, is_infested, is_suspect, place_field, places_to_check, refusal, sight, warden,
  with_depot, with_port,
}

with scenarios
with Keys, KeyChecks = scene.test_keys()

test "a packer's sighting is journaled, and makes a place suspect until its next clear check" {
  with_depot(depot => {
    sailing = scene.add_sailing(scene.add_island("Skua"), 10)
    (place, packer) =
      (each("/rooms/{depot.shed}", "/sailings/{sailing}"), scene.add_person("pat", "packer"))
    expect not is_suspect(place)
    reply = packer.post("{place}/sightings", `{"note":"A mouse"}`)
    expect reply.status() == 201 and is_suspect(place) and not is_infested(place)
    first = reply.int_at("event")
    expect place_field(place, "pest_event") == "{first}"
    logged = warden().get("/events?from={first}")
    expect logged.text_at("items.0.action") == "sighting"
      and logged.text_at("items.0.note") == "A mouse"

    scene.report_pest(place)
    expect is_suspect(place) and is_infested(place)
    second = sight(place)
    expect refusal("{place}/checks?pest_event={first}", clear) == "pest_since"
    expect packer.post("{place}/checks", clear).status() == 403 and is_suspect(place)
    act("{place}/checks?pest_event={second}", clear)
    expect not is_suspect(place) and not is_infested(place)
  })
}

test "a sighting needs a place that exists and hasn't departed, but no note" {
  with_depot(depot => {
    sailing = scene.add_sailing(scene.add_island("Skua"), 10)
    act("/sailings/{sailing}/depart")
    expect refusal("/sailings/{sailing}/sightings", "\{}") == "sailing_departed"
    for place in ["/rooms/9", "/sailings/9"] {
      expect warden().post("{place}/sightings", "\{}").status() == 404
    }

    path = "/rooms/{depot.shed}/sightings"
    expect warden().post(path, `{"note":5}`).status() == 400
    for body in ["", "\{}", `{"note":null}`] { expect warden().post(path, body).status() == 201 }
  })
}

test "a sighting's note has up to 1,000 characters" {
  with_depot(depot => {
    for (size, status) in [(1000, 201), (1001, 400)] {
      body = json.object().put("note", "é".repeat(size)).finish()
      expect warden().post("/rooms/{depot.shed}/sightings", body).status() == status
    }
  })
}

test "a pest in goods makes the other rooms on their trail suspect, which holds what's been there" {
  with_port((depot, port) => {
    (x, _) = depot.bucket_for("X", port.next)
    x.move(depot.barn)
    found_in = if each(true, false) {
      depot.receive(5, depot.barn)
    } else {
      scene.add_bucket("W", depot.barn)
    }

    found_in.move(port.lab_2)
    reported = act("{found_in.path}/checks", scene.pest).json_at("event")
    (barn, lab_2) = ("/rooms/{depot.barn}", "/rooms/{port.lab_2}")
    expect is_suspect(barn)
      and not is_infested(barn)
      and place_field(barn, "pest_event") == reported
    expect is_infested(lab_2) and not is_suspect(lab_2) and not is_suspect("/rooms/{depot.lab}")
    expect x.status() == "cleared" and x.boarding_refusal(port.next) == "held"
  })
}

// ## The places to check

test "a pest in a sack from the barn is followed up until there's nowhere left to check" {
  with_port((depot, port) => {
    (x, _) = depot.bucket_for("X", port.next)
    (barn, lab_2) = ("/rooms/{depot.barn}", "/rooms/{port.lab_2}")
    x.move(depot.barn)
    sack = depot.receive(5, depot.barn)
    sack.move(port.lab_2)
    expect scene.report_pest(sack.path) == (1, 0)
    expect x.boarding_refusal(port.next) == "held"
    expect places_to_check() == [(barn, true), (lab_2, false)]

    expect refusal("{lab_2}/checks", clear) == "untreated"
    sack.discard()
    for room in [port.lab_2, depot.barn] { scene.clear_room(room) }
    x.board(port.next)
    expect places_to_check().is_empty()
  })
}

test "places are listed by urgency, then by the oldest pest, then rooms before boats, then by id" {
  with_port((depot, port) => {
    (lab, shed, barn) = ("/rooms/{depot.lab}", "/rooms/{depot.shed}", "/rooms/{depot.barn}")
    (next, later) = ("/sailings/{port.next}", "/sailings/{port.later}")
    sight("/rooms/{port.lab_2}")
    bucket = depot.boarded_bucket("X", depot.barn, port.later)
    bucket.unload(depot.shed)
    scene.report_pest(bucket.path)
    sight(next)
    expect places_to_check() == [
      (next, true),
      ("/rooms/{port.lab_2}", false),
      (lab, false),
      (shed, false),
      (barn, false),
      (later, false),
    ]

    // Two sailings at one time are both the next.
    act("{later}/reschedule", `{"departs_at":"2027-03-10T08:00:00Z"}`)
    expect places_to_check()[..2] == [(later, true), (next, true)]
  })
}

// How a lot can fall short of being one that the next sailing is waiting for.
type Shortfall = nothing | uncleared | not_essential | for_later | discarded

test "a suspect place is urgent only while it holds a cleared essential of the next sailing" {
  with_port((depot, port) => {
    (bucket, lot) = depot.bucket_for("X", port.later)
    scene.order(port.later, depot.rice, 5, is_essential: true)
    bucket.board(port.later)
    bucket.unload(port.lab_2)
    bucket.open()
    lot.unpack()
    lot.allocate(port.next)
    places: List<Text> = ["/sailings/{port.later}", "/rooms/{depot.lab}"]
    for place in places { sight(place) }

    shortfall = each(Shortfall.all)
    match shortfall {
      :nothing => {}
      :uncleared => lot.move(depot.shed)
      :not_essential => scene.order(port.next, depot.rice, 5)
      :for_later => lot.allocate(port.later)
      :discarded => lot.discard()
    }

    expect places_to_check() == places.map(place => (copy place, shortfall == :nothing))
  })
}
