import keys { KeyChecks }
import server/scenarios
import ./scene { act, clear, refusal, report_pest, treatment, warden, with_port }

with scenarios
with Keys, KeyChecks = scene.test_keys()

test "what's split from a carrier or packed with it is one too, until it's treated" {
  with_port((depot, port) => {
    sack = depot.receive(10, port.lab_2)
    earlier = sack.split(2)
    report_pest(sack.path)
    (later, other, w) =
      (sack.split(3), depot.receive(1, port.lab_2), scene.add_bucket("W", port.lab_2))
    for lot in [other, later] { lot.pack(w) }
    expect [sack, w, later, other].all(thing => thing.is_carrier()) and not earlier.is_carrier()
    expect refusal("{later.path}/treat", treatment) == "lot_packed"
    expect refusal("{earlier.path}/treat", treatment) == "not_carrier"

    (path, inspector) = ("{w.path}/treat", scene.add_person("ines", "inspector"))
    expect scene.add_person("pat", "packer").post(path, treatment).status() == 403
    expect inspector.post(path, "\{}").status() == 400
    treated = inspector.post(path, treatment)
    expect treated.status() == 200 and treated.body == w.show().body
    expect not [w, later, other].any(thing => thing.is_carrier())
    expect refusal(path, treatment) == "not_carrier"
    expect act("{sack.path}/treat", treatment).body == sack.show().body and not sack.is_carrier()
    expect scene.reinspections() == [w.path, sack.path, earlier.path]

    logged = warden().get("/events?lot_id={sack.id}")
    expect logged.text_at("items.4.action") == "treat"
      and logged.text_at("items.4.note") == "Frozen"
  })
}

test "a carrier bucket passes it on to what's put in it, and what's taken out stays one" {
  with_port((depot, _) => {
    (bucket, lot) = depot.cleared_bucket("X")
    added = depot.receive(1, depot.lab)
    report_pest(bucket.path)
    expect lot.is_carrier() and not added.is_carrier()
    bucket.open()
    added.pack(bucket)
    added.unpack()
    bucket.treat()
    expect added.is_carrier() and not lot.is_carrier()
    expect scene.listed_carriers() == [false, true]

    // Ashore, a carrier's room is infested, and that refusal comes first.
    expect refusal("{added.path}/checks", clear) == "room_infested"
  })
}

test "a carrier on the island can't be cleared until it's treated" {
  with_port((depot, port) => {
    (x, y) = (depot.bucket_for("X", port.next).0, depot.bucket_for("Y", port.next).0)
    for bucket in [x, y] { bucket.board(port.next) }
    act("/sailings/{port.next}/depart")
    report_pest(x.path)
    y.pass()
    expect refusal("{x.path}/checks?exposure_event=0", clear) == "exposed_since"
    expect refusal("{x.path}/checks", clear) == "untreated"
    x.treat()
    expect x.status() == "pest"
    x.pass()
    expect scene.reinspections().is_empty()
  })
}
