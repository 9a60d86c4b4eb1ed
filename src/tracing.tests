import keys { KeyChecks }
import tasks
import server/scenarios
import ./scene {
  Depot, Port, Thing, add_bucket, clear_room, is_infested, is_suspect, report_pest, warden,
  with_depot, with_port,
}

with scenarios
with Keys, KeyChecks = scene.test_keys()

test "a pest exposes what's been in the store since its last clear check, and nothing else" {
  with_depot(depot => {
    (left_before, _) = depot.cleared_bucket("A")
    (left_after, _) = depot.cleared_bucket("B")
    (stayed, _) = depot.cleared_bucket("C")
    (elsewhere, _) = depot.cleared_bucket("D")
    for bucket in [left_before, left_after, stayed] { bucket.move(depot.shed) }
    left_before.move(depot.barn)
    clear_room(depot.shed)
    left_after.move(depot.barn)

    expect report_pest("/rooms/{depot.shed}") == (2, 2)
    expect left_after.status() == "pest" and stayed.status() == "pest"
    expect left_before.status() == "cleared" and elsewhere.status() == "cleared"
    elsewhere.move(depot.shed)
    expect elsewhere.status() == "pest"
  })
}

test "a pest is traced through repacking, to goods that were never in the store" {
  with_depot(depot => {
    (first, carrier) = depot.cleared_bucket("A")
    (second, neighbor) = depot.cleared_bucket("B")
    (third, stranger) = depot.cleared_bucket("C")
    first.move(depot.shed)
    first.move(depot.lab)
    for bucket in [first, second, third] { bucket.open() }
    carrier.unpack()
    carrier.split(1).pack(second)
    neighbor.unpack()
    neighbor.pack(third)
    expect stranger.status() == "cleared"

    report_pest("/rooms/{depot.shed}")
    for thing in [first, second, third, carrier, neighbor, stranger] {
      expect thing.status() == "pest"
    }
  })
}

test "what was inspected after it left the store stays cleared" {
  with_depot(depot => {
    lot = depot.receive(5, depot.shed)
    lot.move(depot.lab)
    lot.pass()
    report_pest("/rooms/{depot.shed}")
    expect lot.status() == "cleared"
  })
}

test "a bucket that's carried in as the pest is reported is exposed, whichever comes first" {
  with_depot(depot => {
    (bucket, lot) = depot.cleared_bucket("A")
    mover = each(0, 1)
    _ = tasks.map_index(2, i => if i == mover {
      bucket.move(depot.shed)
    } else {
      _ = report_pest("/rooms/{depot.shed}")
    })

    expect bucket.status() == "pest" and lot.status() == "pest"
  })
}

test "whatever fails, a pest report takes effect wholly or not at all" {
  set_time_limit(5m)
  with_depot(depot => {
    (bucket, lot) = depot.cleared_bucket("A")
    reply = simulate(() => scene.warden().post("/rooms/{depot.lab}/checks", scene.pest))
    is_infested = scene.warden().get("/rooms").json_at("items.0.is_infested") == "true"
    if reply.end is :status(201) { expect is_infested }
    for thing in [bucket, lot] {
      expect thing.status() == if is_infested { "pest" } else { "cleared" }
    }
  })
}

// ## A pest in goods

// Carries it to a clean room that nothing else has been in, and finds a pest in it there.
fn find_pest_elsewhere(thing: Thing) -> (Int, Int) {
  thing.move(scene.add_room("Lab 2", "clean"))
  report_pest(thing.path)
}

test "a pest in one half of a sack exposes the other, unless that has been cleared since" {
  with_depot(depot => {
    (x, _) = depot.cleared_bucket("X")
    (sack, w) = (depot.receive(10, depot.lab), add_bucket("W", depot.lab))
    for thing in [sack, w] { thing.pass() }
    half = sack.split(4)
    half.pack(w)
    is_cleared_again = each(false, true)
    if is_cleared_again { w.pass() }
    w.seal()
    expect find_pest_elsewhere(sack) == if is_cleared_again { (1, 0) } else { (2, 1) }
    for thing in [half, w] {
      expect thing.status() == if is_cleared_again { "cleared" } else { "pest" }
    }

    expect x.status() == "cleared" and not is_infested("/rooms/{depot.lab}")
  })
}

test "a pest in a lot exposes the bucket that it came out of, unless it has been cleared since" {
  with_depot(depot => {
    w = add_bucket("W", depot.lab)
    (a, b) = (depot.receive(5, depot.lab), depot.receive(5, depot.lab))
    for lot in [a, b] { lot.pack(w) }
    w.pass()
    a.unpack()
    is_cleared_again = each(false, true)
    if is_cleared_again { a.pass() }
    expect find_pest_elsewhere(a) == if is_cleared_again { (1, 0) } else { (2, 1) }
    for thing in [b, w] {
      expect thing.status() == if is_cleared_again { "cleared" } else { "pest" }
    }
  })
}

test "a pest in a bucket goes back through each lot in it, but not through one that has left" {
  with_depot(depot => {
    [(first, stays), (second, leaves), (third, _)] =
      ["A", "B", "C"].map(label => depot.cleared_bucket(label)) else panic("three")
    for bucket in [first, second, third] { bucket.open() }
    for lot in [stays, leaves] {
      lot.unpack()
      lot.pack(third)
    }

    leaves.unpack()
    expect find_pest_elsewhere(third) == (3, 2)
    expect first.status() == "pest" and leaves.status() == "pest" and second.status() == "cleared"
  })
}

test "a pest is traced through a lot that's been discarded, to a boat that isn't infested" {
  with_depot(depot => {
    sailing = scene.add_sailing(scene.add_island("Skua"), 10)
    (bucket, _) = depot.bucket_for("A", sailing)
    sack = depot.receive(10, depot.lab)
    sack.pass()
    (sample, found_in) = (sack.split(1), sack.split(1))
    bucket.open()
    sample.pack(bucket)
    sample.unpack()
    for lot in [sample, sack] { lot.discard() }
    bucket.seal()
    bucket.board(sailing)
    expect find_pest_elsewhere(found_in) == (2, 1) and not is_infested("/sailings/{sailing}")
    expect scene.refusal("/sailings/{sailing}/depart") == "uncleared_aboard"
  })
}

test "a numbered second check of something cleared keeps its boats and its contacts" {
  with_depot(depot => {
    sailing = scene.add_sailing(scene.add_island("Skua"), 10)
    (bucket, lot) = depot.bucket_for("A", sailing)
    bucket.board(sailing)
    bucket.unload(depot.lab)
    bucket.open()
    lot.unpack()
    for thing in [bucket, lot] {
      scene.act(thing.check_path(), scene.clear)
      expect thing.sailing_trail() == "[{sailing}]"
    }

    scene.act("/sailings/{sailing}/checks", scene.clear)
    expect find_pest_elsewhere(each(bucket, lot)) == (1, 1)
  })
}

// ## A pest in merged goods

// Two cleared lots, each of which has had a part split off since its own check.
fn Depot.two_split_sacks(self) -> List<(Thing, Thing)> {
  List.filled_by(2, _ => {
    sack = @receive(10, @lab)
    sack.pass()
    (sack, sack.split(4))
  })
}

test "a pest in a merged lot goes back through both lots, unless it has been cleared since" {
  with_depot(depot => {
    [(a, from_a), (b, from_b)] = depot.two_split_sacks() else panic("two")
    (last, bystander) = (depot.receive(1, depot.lab), depot.receive(1, depot.lab))
    for lot in [last, bystander] { lot.pass() }
    a.merge(b)
    last.merge(a)
    is_cleared_again = each(false, true)
    if is_cleared_again { last.pass() }
    expect find_pest_elsewhere(last.split(1)) == if is_cleared_again { (2, 0) } else { (4, 0) }
    for lot in [from_a, from_b] {
      expect lot.status() == if is_cleared_again { "cleared" } else { "pest" }
    }

    expect bystander.status() == "cleared"
  })
}

test "a pest in a part of either lot reaches the merged one, but not the other's earlier parts" {
  with_depot(depot => {
    [(a, from_a), (b, from_b)] = depot.two_split_sacks() else panic("two")
    a.merge(b)
    later = a.split(1)
    (found_in, spared) = each((from_a, from_b), (from_b, from_a))
    expect find_pest_elsewhere(found_in) == (3, 0)
    expect a.status() == "pest" and later.status() == "pest" and spared.status() == "cleared"
  })
}

test "a pest passes either way between a merged lot and the bucket that a part came out of" {
  with_depot(depot => {
    ((bucket, poured), sack) = (depot.cleared_bucket("A"), depot.receive(5, depot.lab))
    sack.pass()
    bucket.open()
    poured.unpack()
    sack.merge(poured)
    expect find_pest_elsewhere(each(sack, bucket)) == (1, 1)
  })
}

// ## A pest in discarded goods

test "a pest in a discarded lot is traced as usual, and the lot stays gone" {
  with_port((depot, port) => {
    ((a, w, _), (y, _)) = (depot.split_sack(port.next), depot.bucket_for("Y", port.next))
    for room in [depot.barn, depot.shed] { a.move(room) }
    a.discard()
    y.move(depot.shed)
    expect report_pest(a.path) == (2, 2)
    logged = warden().get("/events?lot_id={a.id}&from={scene.latest_event()}")
    expect logged.text_at("items.0.action") == "found_pest"

    expect is_infested("/rooms/{depot.shed}") and not is_suspect("/rooms/{depot.shed}")
    for room in ["/rooms/{depot.lab}", "/rooms/{depot.barn}"] {
      expect is_suspect(room) and not is_infested(room)
    }

    expect w.boarding_refusal(port.next) == "not_cleared"
    expect scene.reinspections() == [w.path, y.path] and a.show().status() == 404
    clear_room(depot.shed)
  })
}

test "a pest in a discarded lot spares the rooms that have been checked since" {
  with_port((depot, port) => {
    ((a, w, _), (y, _)) = (depot.split_sack(port.next), depot.bucket_for("Y", port.next))
    for room in [depot.barn, depot.shed] { a.move(room) }
    a.discard()
    y.move(depot.shed)
    for room in [depot.shed, depot.barn] { clear_room(room) }
    expect report_pest(a.path) == (1, 1) and scene.reinspections() == [w.path]
    lab = "/rooms/{depot.lab}"
    expect scene.places_to_check() == [(lab, true)] and is_suspect(lab) and not is_infested(lab)
  })
}

test "a pest in a discarded lot counts against its boat, unless that has been checked since" {
  with_port((depot, port) => {
    (x, lot) = depot.bucket_for("X", port.next)
    (boat, y) = ("/sailings/{port.next}", depot.boarded_bucket("Y", depot.barn, port.next))
    x.board(port.next)
    x.unload(port.lab_2)
    x.open()
    lot.unpack()
    lot.discard()
    is_checked = each(false, true)
    if is_checked { scene.act("{boat}/checks", scene.clear) }
    expect report_pest(lot.path) == if is_checked { (0, 1) } else { (1, 2) }
    expect is_infested(boat) == not is_checked and not is_suspect(boat)
    expect y.status() == if is_checked { "cleared" } else { "pest" }
  })
}

test "a discarded lot takes only an inspector's pest report, and a poured one takes no check" {
  with_depot(depot => {
    (discarded, poured) = (depot.receive(5, depot.lab), depot.receive(5, depot.lab))
    discarded.merge(poured)
    discarded.discard()
    for body in [scene.clear, scene.pest] {
      expect warden().post("{poured.path}/checks", body).status() == 404
    }

    path = "{discarded.path}/checks"
    expect warden().post(path, scene.clear).status() == 404
    expect scene.add_person("pat", "packer").post(path, scene.pest).status() == 403
    expect scene.add_person("ines", "inspector").post(path, scene.pest).status() == 201
    expect warden().post("{discarded.path}/treat", scene.treatment).status() == 404
  })
}

// ## Cargo that has sailed

// Finds a pest in a new lot that has come to the second clean room by way of the shed.
fn find_pest_from_shed(depot: Depot, port: Port) -> (Thing, (Int, Int)) {
  sack = depot.receive(5, depot.shed)
  sack.move(port.lab_2)
  (sack, report_pest(sack.path))
}

test "a room that a pest in goods makes suspect exposes what has sailed, and only holds the rest" {
  with_port((depot, port) => {
    [x, y, z] =
      ["X", "Y", "Z"].map(label => depot.bucket_for(label, port.next).0) else panic("three")
    for bucket in [x, y] { bucket.move(depot.shed) }
    for bucket in [x, z] { bucket.board(port.next) }
    scene.act("/sailings/{port.next}/depart")
    (sack, exposed) = find_pest_from_shed(depot, port)
    expect exposed == (2, 1) and not x.is_carrier() and not is_infested("/sailings/{port.next}")
    expect y.status() == "cleared" and z.status() == "cleared"

    clear_room(depot.shed)
    expect scene.reinspection_jobs() == [(x.path, "on_island"), (sack.path, "spare")]
    x.pass()
    expect scene.reinspections() == [sack.path]
  })
}

type Since = nothing | cargo_checked | room_checked

test "a sighting exposes no cargo, but a later pest in goods does, unless there's been a check" {
  with_port((depot, port) => {
    x = depot.boarded_bucket("X", depot.shed, port.next)
    scene.act("/sailings/{port.next}/depart")
    scene.sight("/rooms/{depot.shed}")
    expect scene.reinspections().is_empty()
    since = each(Since.all)
    if since == :cargo_checked { x.pass() }
    if since == :room_checked { clear_room(depot.shed) }
    (sack, _) = find_pest_from_shed(depot, port)
    expect scene.reinspections()
      == if since == :nothing { [x.path, sack.path] } else { [sack.path] }
  })
}

test "cargo that sails as a pest is reported in goods is either held or listed" {
  with_port((depot, port) => {
    (x, sack) = (depot.boarded_bucket("X", depot.shed, port.next), depot.receive(5, depot.shed))
    sack.move(port.lab_2)
    reporter = each(0, 1)
    _ = tasks.map_index(2, i => if i == reporter {
      _ = report_pest(sack.path)
    } else {
      expect warden().post("/sailings/{port.next}/depart", "").status() is 200 | 409
    })

    has_sailed = x.show().text_at("state") == "sailed"
    expect x.status() == if has_sailed { "pest" } else { "cleared" }
  })
}

// ## Boats that a pest is traced to

test "a boat that had part of an infested sack aboard stays until its clear check" {
  with_port((depot, port) => {
    ((a, w, _), (x, _)) = (depot.split_sack(port.next), depot.bucket_for("X", port.next))
    for bucket in [w, x] { bucket.board(port.next) }
    a.move(port.lab_2)
    boat = "/sailings/{port.next}"
    expect report_pest(a.path) == (2, 1) and is_suspect(boat) and not is_infested(boat)
    expect scene.place_field(boat, "pest_event") == "{scene.latest_event()}"
    expect x.status() == "cleared"

    w.unload(depot.shed)
    clear_room(depot.lab)
    expect scene.refusal("{boat}/depart") == "held"
    scene.act("{boat}/checks", scene.clear)
    scene.act("{boat}/depart")
  })
}

test "a boat is suspect even if the room exposed the part first, unless it's been checked since" {
  with_port((depot, port) => {
    ((a, w, _), boat) = (depot.split_sack(port.next), "/sailings/{port.next}")
    w.board(port.next)
    w.unload(depot.lab)
    is_checked = each(false, true)
    if is_checked { scene.act("{boat}/checks", scene.clear) }
    expect report_pest(a.path) == (2, 1) and is_suspect(boat) == not is_checked
  })
}

test "a boat that has left with part of an infested sack is neither suspect nor infested" {
  with_port((depot, port) => {
    ((a, w, _), boat) = (depot.split_sack(port.next), "/sailings/{port.next}")
    w.board(port.next)
    scene.act("{boat}/depart")
    report_pest(a.path)
    expect scene.reinspections() == [w.path, a.path]
    expect not is_suspect(boat) and not is_infested(boat)
  })
}

test "throwing out the part that was aboard doesn't spare the boat, but a later check of it does" {
  with_port((depot, port) => {
    ((a, w, part), boat) = (depot.split_sack(port.next), "/sailings/{port.next}")
    w.board(port.next)
    w.unload(port.lab_2)
    w.open()
    part.unpack()
    part.discard()
    w.pass()
    is_checked = each(false, true)
    if is_checked { scene.act("{boat}/checks", scene.clear) }
    expect report_pest(a.path) == (1, 0) and is_suspect(boat) == not is_checked
  })
}

test "a part that was aboard makes its boat suspect through a merge, unless that lot is cleared" {
  with_port((depot, port) => {
    (a, w, part) = depot.split_sack(port.next)
    w.board(port.next)
    w.unload(port.lab_2)
    w.open()
    part.unpack()
    w.pass()
    into = depot.receive(1, port.lab_2)
    into.allocate(port.next)
    into.merge(part)
    is_cleared = each(false, true)
    if is_cleared { into.pass() }
    report_pest(a.path)
    expect is_suspect("/sailings/{port.next}") == not is_cleared
  })
}

test "a suspect boat doesn't expose what has since sailed on another, but a pest on it does" {
  with_port((depot, port) => {
    ((a, w, _), (x, lot)) = (depot.split_sack(port.next), depot.bucket_for("X", port.next))
    for bucket in [w, x] { bucket.board(port.next) }
    x.unload(depot.barn)
    lot.allocate(port.later)
    x.board(port.later)
    scene.act("/sailings/{port.later}/depart")
    clear_room(depot.lab)
    a.move(port.lab_2)
    boat = "/sailings/{port.next}"
    expect report_pest(a.path) == (2, 1) and is_suspect(boat) and x.status() == "cleared"

    report_pest(boat)
    expect scene.reinspection_jobs().has((x.path, "on_island"))
  })
}

test "a boat that's been checked since a discard is suspect if another part is aboard" {
  with_port((depot, port) => {
    ((_, w, part), boat) = (depot.split_sack(port.next), "/sailings/{port.next}")
    w.board(port.next)
    w.unload(depot.lab)
    w.open()
    part.unpack()
    b = part.split(1)
    part.pack(w)
    w.seal()
    w.board(port.next)
    b.discard()
    scene.act("{boat}/checks", scene.clear)
    expect report_pest(b.path) == (2, 1) and is_suspect(boat) and not is_infested(boat)
  })
}

test "a boat that leaves as a pest is traced to it has either gone first, or stays" {
  with_port((depot, port) => {
    ((a, w, _), boat) = (depot.split_sack(port.next), "/sailings/{port.next}")
    w.board(port.next)
    w.unload(depot.shed)
    reporter = each(0, 1)
    _ = tasks.map_index(2, i => if i == reporter {
      _ = report_pest(a.path)
    } else {
      expect warden().post("{boat}/depart", "").status() is 200 | 409
    })

    latest = warden().get("/events?from={scene.latest_event()}")
    expect latest.text_at("items.0.action") == "found_pest"
    expect is_suspect(boat) == (scene.place_field(boat, "has_departed") == "false")
  })
}
