import keys { KeyChecks }
import tasks
import server/scenarios
import server/test_db
import ./scene { Thing, act, add_island, add_sailing, is_infested, just, refusal }
import ./scene { obstacles, report_pest, sight, warden, with_depot, with_port }

with scenarios
with Keys, KeyChecks = scene.test_keys()

test "a container boards only when it's sealed and cleared, with goods for that sailing" {
  with_depot(depot => {
    sailing = add_sailing(add_island("Skua"), 10)
    (bucket, lot) = depot.cleared_bucket("A")
    (path, body) = ("{bucket.path}/board", just("sailing_id", sailing))
    expect refusal(path, body) == "not_allocated"
    lot.allocate(sailing)
    bucket.move(depot.shed)
    bucket.open()
    bucket.seal()
    expect refusal(path, body) == "not_cleared"
    expect warden().get("/sailings/{sailing}/containers").text_at("items.0.obstacle")
      == "not_cleared"

    bucket.move(depot.lab)
    bucket.open()
    bucket.pass()
    expect refusal(path, body) == "container_open"
    bucket.seal()
    expect warden().get("/sailings/{sailing}/containers").json_at("items.0.may_sail") == "true"
    expect act(path, body).text_at("state") == "aboard"
    expect refusal(path, body) == "container_aboard"
    expect refusal("{bucket.path}/open") == "container_aboard"
    expect refusal("{lot.path}/allocate", `{"sailing_id":null}`) == "container_aboard"
  })
}

test "the boat waits until a container that has lost its clearance is unloaded" {
  with_depot(depot => {
    sailing = add_sailing(add_island("Skua"), 10)
    exposed = depot.boarded_bucket("A", depot.shed, sailing)
    safe = depot.boarded_bucket("B", depot.barn, sailing)
    report_pest("/rooms/{depot.shed}")
    expect refusal("/sailings/{sailing}/depart") == "uncleared_aboard"
    expect refusal("{exposed.path}/checks", scene.clear) == "container_aboard"
    exposed.unload(depot.barn)
    act("/sailings/{sailing}/depart")

    expect safe.show().text_at("state") == "sailed" and exposed.status() == "pest"
    expect refusal("{safe.path}/unload", just("room_id", depot.barn)) == "container_sailed"
    expect refusal("{exposed.path}/board", just("sailing_id", sailing)) == "sailing_departed"
    expect scene.add_bucket("B", depot.lab).status() == "unchecked"
  })
}

// Boards the bucket, sends that report and lets the boat go, all at once, and starting in every
// order. Returns the journal's last three actions, the latest first.
fn race_with_loading(bucket: Thing, sailing: Int, report_path: Str, report: Str) -> List<Text> {
  requests: List<(Text, Text)> = [
    ("{bucket.path}/board", just("sailing_id", sailing)),
    (report_path, report),
    ("/sailings/{sailing}/depart", ""),
  ]

  (first, stride) = (each(0..3), each(1, 2))
  _ = tasks.map_index(3, i => {
    (path, body) = requests[(first + i * stride) % 3]
    expect warden().post(path, body).status() is 200 | 201 | 409
  })

  test_db.rows("select action from event order by id desc limit 3").map(row => row[0] else "")
}

test "a pest that's reported while the boat is loaded stops it, unless it has already left" {
  with_depot(depot => {
    sailing = add_sailing(add_island("Skua"), 10)
    (bucket, _) = depot.bucket_for("A", sailing)
    bucket.move(depot.shed)
    latest = race_with_loading(bucket, sailing, "/rooms/{depot.shed}/checks", scene.pest)
    has_sailed = bucket.show().text_at("state") == "sailed"
    expect has_sailed == (latest == ["found_pest", "depart", "board"]) and bucket.status() == "pest"
  })
}

test "a pest in one container on the boat exposes the rest of the cargo" {
  with_depot(depot => {
    sailing = add_sailing(add_island("Skua"), 10)
    gnawed = depot.boarded_bucket("A", depot.shed, sailing)
    other = depot.boarded_bucket("B", depot.barn, sailing)
    report_pest(gnawed.path)
    gnawed.unload(depot.shed)
    expect other.status() == "pest" and refusal("/sailings/{sailing}/depart") == "uncleared_aboard"
  })
}

test "goods that miss the boat go back to spare stock, and show as missing from its order" {
  with_depot(depot => {
    sailing = add_sailing(add_island("Skua"), 10)
    scene.order(sailing, depot.rice, 20)
    _ = depot.boarded_bucket("A", depot.barn, sailing)
    for lot in [depot.receive(3, depot.shed), depot.cleared_bucket("B").1] { lot.allocate(sailing) }
    act("/sailings/{sailing}/depart")
    expect scene.tally_of(sailing) == [20, 5, 0, 15, 0]
    report_pest("/rooms/{depot.shed}")
    expect warden().get("/reinspections").text_at("items.0.priority") == "spare"
  })
}

test "a pest on one boat doesn't hold up another" {
  with_depot(depot => {
    (held, free) = (add_sailing(add_island("Skua"), 10), add_sailing(add_island("Tern"), 10))
    gnawed = depot.boarded_bucket("A", depot.shed, held)
    other = depot.boarded_bucket("B", depot.shed, free)
    report_pest(gnawed.path)

    // Both buckets came through these rooms, which the pest has made suspect.
    expect refusal("/sailings/{free}/depart") == "held"
    for room in [depot.lab, depot.shed] { scene.clear_room(room) }
    act("/sailings/{free}/depart")
    expect other.status() == "cleared" and other.show().text_at("state") == "sailed"
    expect gnawed.show().text_at("state") == "aboard"
    expect refusal("/sailings/{held}/depart") == "uncleared_aboard"
  })
}

test "a pest on the boat reaches what was unloaded, and closes the boat until its clear check" {
  with_depot(depot => {
    sailing = add_sailing(add_island("Skua"), 10)
    [x, y, z] = ["X", "Y", "Z"].map(label => depot.bucket_for(label, sailing).0) else panic("three")
    (boat, to_boat) = ("/sailings/{sailing}", just("sailing_id", sailing))
    for bucket in [x, y] { bucket.board(sailing) }
    y.unload(depot.shed)
    expect report_pest(x.path) == (2, 2)
    expect y.sailing_trail() == "[{sailing}]"
    expect refusal("{y.path}/board", to_boat) == "not_cleared"

    x.unload(depot.shed)
    expect refusal("{boat}/depart") == "boat_infested"
    expect refusal("{z.path}/board", to_boat) == "boat_infested"
    listed = warden().get("{boat}/containers")
    expect listed.text_at("items.1.obstacle") == "not_cleared"
    expect listed.text_at("items.2.obstacle") == "boat_infested"

    checked = act("{boat}/checks", scene.clear)
    expect scene.place_field(boat, "last_clear_check") == checked.json_at("event")
    expect refusal("{z.path}/board", to_boat) == "held"
    scene.clear_room(depot.lab)
    z.board(sailing)
    act("{boat}/depart")
    expect scene.reinspections() == [x.path, y.path]
  })
}

test "a pest in a bucket that was unloaded stops the rest of the cargo" {
  with_depot(depot => {
    (annex, sailing) = (scene.add_room("Lab 2", "clean"), add_sailing(add_island("Skua"), 10))
    (x, y) = (depot.bucket_for("X", sailing).0, depot.bucket_for("Y", sailing).0)
    for bucket in [x, y] { bucket.board(sailing) }
    x.unload(annex)
    x.open()
    expect report_pest(x.path) == (2, 2)
    expect is_infested("/rooms/{annex}") and is_infested("/sailings/{sailing}")
    expect refusal("/sailings/{sailing}/depart") == "uncleared_aboard"
  })
}

test "a pest on the boat spares what left before its clear check, or was cleared after leaving" {
  with_depot(depot => {
    (annex, sailing) = (scene.add_room("Lab 2", "clean"), add_sailing(add_island("Skua"), 10))
    [x, y, z] = ["X", "Y", "Z"].map(label => depot.bucket_for(label, sailing).0) else panic("three")
    for bucket in [x, y, z] { bucket.board(sailing) }
    y.unload(depot.shed)
    act("/sailings/{sailing}/checks", scene.clear)
    z.unload(annex)
    z.open()
    z.pass()
    expect report_pest("/sailings/{sailing}") == (1, 1) and scene.reinspections() == [x.path]
  })
}

test "a pest on the boat is traced through repacking to another boat, which isn't infested" {
  with_depot(depot => {
    (annex, island) = (scene.add_room("Lab 2", "clean"), add_island("Skua"))
    (first, second) = (add_sailing(island, 10), add_sailing(island, 20))
    (y, lot) = depot.bucket_for("Y", first)
    y.board(first)
    y.unload(annex)
    y.open()
    w = scene.add_bucket("W", annex)
    w.pass()
    lot.unpack()
    lot.pack(w)
    lot.allocate(second)
    w.seal()
    w.board(second)
    expect report_pest("/sailings/{first}") == (1, 2)
    for thing in [y, w, lot] { expect thing.status() == "pest" }
    expect lot.sailing_trail() == "[{first},{second}]" and not is_infested("/sailings/{second}")
    expect refusal("/sailings/{second}/depart") == "uncleared_aboard"
  })
}

test "a pest on the island reaches what was unloaded, and the boat can no longer be cleared" {
  with_depot(depot => {
    island = add_island("Skua")
    (gone, other) = (add_sailing(island, 10), add_sailing(island, 20))
    (x, y) = (depot.bucket_for("X", gone).0, depot.bucket_for("Y", gone).0)
    for bucket in [x, y] { bucket.board(gone) }
    y.unload(depot.shed)
    act("/sailings/{gone}/depart")
    expect report_pest(x.path) == (2, 2)
    expect refusal("/sailings/{gone}/checks", scene.clear) == "sailing_departed"
    x.treat()
    x.pass()
    packer = scene.add_person("pat", "packer")
    expect packer.post("/sailings/{other}/checks", scene.clear).status() == 403

    // It's still cargo, though it hasn't been aboard since its check.
    expect x.sailing_trail() == "[]"
    expect warden().get("/sailings/{gone}/containers").json_at("items.0.may_sail") == "true"
    expect report_pest("/sailings/{gone}") == (2, 2) and x.status() == "pest"
  })
}

test "an infested boat is the last reason given for refusing a container" {
  with_depot(depot => {
    island = add_island("Skua")
    (infested, other) = (add_sailing(island, 10), add_sailing(island, 20))
    report_pest("/sailings/{infested}")
    (empty, to_boat) = (scene.add_bucket("A", depot.lab), just("sailing_id", infested))
    expect refusal("{empty.path}/board", to_boat) == "not_cleared"
    empty.pass()
    expect refusal("{empty.path}/board", to_boat) == "container_open"
    empty.seal()
    expect refusal("{empty.path}/board", to_boat) == "boat_infested"
    expect refusal("{depot.bucket_for("B", other).0.path}/board", to_boat) == "not_allocated"
    empty.board(other)
    expect refusal("{empty.path}/board", to_boat) == "container_aboard"
    for body in [scene.clear, scene.pest] {
      expect warden().post("/sailings/9/checks", body).status() == 404
    }
  })
}

test "a pest that's found ashore as its boat is loaded stops that, unless it has already left" {
  with_depot(depot => {
    sailing = add_sailing(add_island("Skua"), 10)
    unloaded = depot.boarded_bucket("A", depot.shed, sailing)
    unloaded.unload(depot.barn)
    (bucket, _) = depot.bucket_for("B", sailing)
    latest = race_with_loading(bucket, sailing, "{unloaded.path}/checks", scene.pest)
    expect latest[0] == "found_pest"
    is_ashore = bucket.show().text_at("state") == "sealed"
    expect bucket.status() == if is_ashore { "cleared" } else { "pest" }
  })
}

// ## Holds

test "a sighting in a store holds what has been there, and exposes nothing" {
  with_port((depot, port) => {
    [x, y, z] =
      ["X", "Y", "Z"].map(label => depot.bucket_for(label, port.next).0) else panic("three")
    (shed, boat) = ("/rooms/{depot.shed}", "/sailings/{port.next}")
    for bucket in [x, y] { bucket.move(depot.shed) }
    x.board(port.next)
    seen = sight(shed)
    expect scene.is_suspect(shed) and not is_infested(shed)
    expect scene.place_field(shed, "pest_event") == "{seen}"
    expect y.boarding_refusal(port.next) == "held" and refusal("{boat}/depart") == "held"
    expect obstacles(port.next) == ["held", "held", "none"]
    z.board(port.next)
    expect scene.tally_of(port.next) == [15, 15, 0, 0, 0] and scene.reinspections().is_empty()

    expect refusal("{shed}/checks?pest_event=0", scene.clear) == "pest_since"
    act("{shed}/checks?pest_event={seen}", scene.clear)
    y.board(port.next)
    act("{boat}/depart")

    // It's too late to hold what has sailed.
    sight("/rooms/{depot.lab}")
    expect obstacles(port.next) == ["none", "none", "none"]
  })
}

test "a sighting on a boat holds the boat, and what was unloaded from it" {
  with_port((depot, port) => {
    [(x, _), (y, lot), (z, _)] =
      ["X", "Y", "Z"].map(label => depot.bucket_for(label, port.next)) else panic("three")
    boat = "/sailings/{port.next}"
    for bucket in [x, y] { bucket.board(port.next) }
    y.unload(depot.shed)
    lot.allocate(port.later)
    sight(boat)
    expect z.boarding_refusal(port.next) == "held" and y.boarding_refusal(port.later) == "held"
    expect refusal("{boat}/depart") == "held"

    act("{boat}/checks", scene.clear)
    z.board(port.next)
    y.board(port.later)
    act("{boat}/depart")
    expect refusal("{boat}/sightings") == "sailing_departed"
  })
}

test "a suspect boat stays even if it's empty, and holds another that took its cargo" {
  with_port((depot, port) => {
    (bucket, lot) = depot.bucket_for("X", port.next)
    bucket.board(port.next)
    bucket.unload(depot.shed)
    lot.allocate(port.later)
    bucket.board(port.later)
    sight("/sailings/{port.next}")
    for sailing in [port.next, port.later] {
      expect refusal("/sailings/{sailing}/depart") == "held"
    }
  })
}

test "a hold follows goods into another bucket, until that's checked" {
  with_port((depot, port) => {
    (x, lot) = depot.bucket_for("X", port.next)
    for room in [depot.shed, port.lab_2] { x.move(room) }
    sight("/rooms/{depot.shed}")
    w = scene.add_bucket("W", port.lab_2)
    w.pass()
    x.open()
    lot.unpack()
    lot.pack(w)
    w.seal()
    expect w.boarding_refusal(port.next) == "held"

    // A numbered check of something that's cleared leaves its trail as it is.
    w.open()
    act(w.check_path(), scene.clear)
    w.seal()
    expect w.boarding_refusal(port.next) == "held"

    w.open()
    w.pass()
    w.seal()
    w.board(port.next)
    expect scene.is_suspect("/rooms/{depot.shed}")
  })
}

test "a bucket can be cleared in a suspect clean room, and is then held by it" {
  with_port((depot, port) => {
    sight("/rooms/{depot.lab}")
    (x, _) = depot.bucket_for("X", port.next)
    expect x.status() == "cleared" and x.boarding_refusal(port.next) == "held"
    scene.clear_room(depot.lab)
    x.board(port.next)
  })
}

test "a hold is the last reason given for refusing a container or a departure" {
  with_port((depot, port) => {
    (x, y) = (depot.bucket_for("X", port.next).0, depot.bucket_for("Y", port.next).0)
    boat = "/sailings/{port.next}"
    x.board(port.next)
    for place in ["/rooms/{depot.lab}", boat] { sight(place) }
    expect x.boarding_refusal(port.next) == "container_aboard"
    expect y.boarding_refusal(port.later) == "not_allocated"
    y.open()
    expect y.boarding_refusal(port.next) == "container_open"
    y.seal()

    report_pest(boat)
    expect y.boarding_refusal(port.next) == "boat_infested"
    expect obstacles(port.next) == ["not_cleared", "boat_infested"]
    expect refusal("{boat}/depart") == "uncleared_aboard"
    x.unload(depot.shed)
    expect refusal("{boat}/depart") == "boat_infested"
  })
}

test "a sighting that's reported while the boat is loaded stops it, unless it has already left" {
  with_port((depot, port) => {
    (bucket, _) = depot.bucket_for("A", port.next)
    latest = race_with_loading(bucket, port.next, "/rooms/{depot.lab}/sightings", "")
    has_sailed = bucket.show().text_at("state") == "sailed"
    expect has_sailed == (latest == ["sighting", "depart", "board"]) and latest[0] != "board"
  })
}
