import json
import keys { KeyChecks }
import tasks
import server/scenarios
import ./scene { act, clear, refusal, report_pest, treatment, warden, with_port }

with scenarios
with Keys, KeyChecks = scene.test_keys()

test "what's split from a carrier or packed with it is one too, until it's treated" {
  with_port((depot, port) => {
    sack = depot.receive(10, port.lab_2)
    earlier = sack.split(2)
    report_pest(sack.path)
    (later, other, w) =
      (sack.split(3), depot.receive(1, port.lab_2), scene.add_bucket("W", port.lab_2))
    for lot in [other, later] { lot.pack(w) }
    expect [sack, w, later, other].all(thing => thing.is_carrier()) and not earlier.is_carrier()
    expect refusal("{later.path}/treat", treatment) == "lot_packed"
    expect refusal("{earlier.path}/treat", treatment) == "not_carrier"

    (path, inspector) = ("{w.path}/treat", scene.add_person("ines", "inspector"))
    expect scene.add_person("pat", "packer").post(path, treatment).status() == 403
    expect inspector.post(path, "\{}").status() == 400
    treated = inspector.post(path, treatment)
    expect treated.status() == 200 and treated.body == w.show().body
    expect not [w, later, other].any(thing => thing.is_carrier())
    expect refusal(path, treatment) == "not_carrier"
    expect refusal("/rooms/{port.lab_2}/checks", clear) == "untreated"
    expect act("{sack.path}/treat", treatment).body == sack.show().body and not sack.is_carrier()
    scene.clear_room(port.lab_2)
    expect scene.reinspections() == [w.path, sack.path, earlier.path]

    logged = warden().get("/events?lot_id={sack.id}")
    expect logged.text_at("items.4.action") == "treat"
      and logged.text_at("items.4.note") == "Frozen"
  })
}

test "a carrier bucket passes it on to what's put in it, and what's taken out stays one" {
  with_port((depot, _) => {
    (bucket, lot) = depot.cleared_bucket("X")
    added = depot.receive(1, depot.lab)
    report_pest(bucket.path)
    expect lot.is_carrier() and not added.is_carrier()
    bucket.open()
    added.pack(bucket)
    added.unpack()
    bucket.treat()
    expect added.is_carrier() and not lot.is_carrier()
    expect scene.listed_carriers() == [false, true]

    // Ashore, a carrier's room is infested, and that refusal comes first.
    expect refusal("{added.path}/checks", clear) == "room_infested"
  })
}

test "a carrier on the island can't be cleared until it's treated" {
  with_port((depot, port) => {
    (x, y) = (depot.bucket_for("X", port.next).0, depot.bucket_for("Y", port.next).0)
    for bucket in [x, y] { bucket.board(port.next) }
    act("/sailings/{port.next}/depart")
    report_pest(x.path)
    expect scene.places_to_check() == [("/rooms/{depot.lab}", false)]
    expect scene.is_suspect("/rooms/{depot.lab}")
    y.pass()
    expect refusal("{x.path}/checks?exposure_event=0", clear) == "exposed_since"
    expect refusal("{x.path}/checks", clear) == "untreated"
    x.treat()
    expect x.status() == "pest"
    x.pass()
    expect scene.reinspections().is_empty()
  })
}

test "a treatment or a discard needs a note that isn't blank, but a sighting or a check doesn't" {
  with_port((depot, _) => {
    (lot, bucket) = (depot.receive(5, depot.lab), scene.add_bucket("W", depot.lab))
    for thing in [lot, bucket] { report_pest(thing.path) }
    for path in ["{lot.path}/treat", "{bucket.path}/treat", "{lot.path}/discard"] {
      for body in [`{"note":""}`, `{"note":"  "}`] {
        expect warden().post(path, body).status() == 400
      }
    }

    expect lot.is_carrier() and bucket.is_carrier()
    act("/rooms/{depot.shed}/sightings", `{"note":""}`)
    act("/rooms/{depot.shed}/checks", `{"result":"clear","note":""}`)
  })
}

test "a treatment or a discard is recorded exactly if its note has something to read" {
  with_port((depot, _) => {
    (is_bucket, verb) = each((false, "treat"), (true, "treat"), (false, "discard"))
    marks: List<Text> = ["", " ", "\t", "\n", "\u{a0}", "\u{200b}", "\u{3000}", "x"]
    for i, note in marks.flat_map(first => marks.map(second => first + second)) {
      thing = if is_bucket {
        scene.add_bucket("B{i}", depot.lab)
      } else {
        depot.receive(1, depot.lab)
      }

      report_pest(thing.path)
      before = (thing.show().body, scene.latest_event())
      reply = warden().post("{thing.path}/{verb}", json.object().put("note", note).finish())
      if note.contains("x") {
        logged = warden().get("/events?from={before.1 + 1}")
        expect logged.text_at("items.0.action") == verb and logged.text_at("items.0.note") == note
      } else {
        expect reply.status() == 400 and (thing.show().body, scene.latest_event()) == before
      }
    }
  })
}

// ## Carriers and places

test "a carrier that's unloaded infests the room, and exposes what's there but not what has left" {
  with_port((depot, port) => {
    [x, y, z] =
      ["X", "Y", "Z"].map(label => depot.bucket_for(label, port.next).0) else panic("three")
    (shed, boat) = ("/rooms/{depot.shed}", "/sailings/{port.next}")
    x.board(port.next)
    for bucket in [y, z] { bucket.move(depot.shed) }
    z.move(depot.barn)
    scene.clear_room(depot.lab)
    report_pest(x.path)
    expect refusal("{boat}/checks?pest_event=0", clear) == "pest_since"
    expect refusal("{boat}/checks", clear) == "untreated"

    x.unload(depot.shed)
    expect scene.is_infested(shed) and not scene.is_suspect(shed)
    expect scene.place_field(shed, "pest_event") == "{scene.latest_event()}"
    expect scene.reinspections() == [x.path, y.path] and scene.listed_carriers() == [true, false]
    expect z.status() == "cleared" and scene.places_to_check() == [(boat, true), (shed, false)]
    act("{boat}/checks", clear)
    z.board(port.next)
  })
}

test "each move of a carrier infests a room afresh, until it's treated" {
  with_port((depot, _) => {
    carrier = if each(true, false) {
      depot.receive(5, depot.barn)
    } else {
      scene.add_bucket("W", depot.barn)
    }

    (shed, there) = ("/rooms/{depot.shed}", depot.receive(5, depot.shed))
    report_pest(carrier.path)
    carrier.move(depot.shed)
    begun = "{shed}/checks?pest_event={scene.latest_event()}"
    expect there.status() == "pest" and depot.receive(5, depot.shed).status() == "pest"
    for room in [depot.barn, depot.shed, depot.barn] { carrier.move(room) }
    expect refusal(begun, clear) == "pest_since"

    scene.clear_room(depot.shed)
    carrier.treat()
    carrier.move(depot.shed)
    expect not scene.is_infested(shed) and carrier.status() == "pest"
  })
}

test "what was merely exposed infests nothing, and boards once it's cleared again" {
  with_port((depot, port) => {
    (y, lot) = depot.bucket_for("Y", port.next)
    shed = "/rooms/{depot.shed}"
    y.move(depot.shed)
    scene.sight(shed)
    report_pest(shed)
    expect [y, lot].all(thing => thing.status() == "pest" and not thing.is_carrier())
    expect y.boarding_refusal(port.next) == "not_cleared"
    y.move(port.lab_2)
    expect not scene.is_infested("/rooms/{port.lab_2}")
    y.open()
    y.pass()
    y.seal()
    y.board(port.next)
    expect scene.is_suspect(shed) and scene.is_infested(shed)
  })
}

test "a room is infested if a carrier comes in as its check is recorded, whichever comes first" {
  with_port((depot, _) => {
    (carrier, mover) = (depot.receive(5, depot.barn), each(0, 1))
    report_pest(carrier.path)
    _ = tasks.map_index(2, i => if i == mover {
      carrier.move(depot.shed)
    } else {
      expect warden().post("/rooms/{depot.shed}/checks", clear).status() is 201 | 409
    })

    expect scene.is_infested("/rooms/{depot.shed}")
  })
}
