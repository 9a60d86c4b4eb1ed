import keys { KeyChecks }
import tasks
import server/scenarios
import server/test_db
import ./scene { act, add_island, add_sailing, find_pest, just, refusal, warden, with_depot }

with scenarios
with Keys, KeyChecks = scene.test_keys()

test "a container boards only when it's sealed and cleared, with goods for that sailing" {
  with_depot(depot => {
    sailing = add_sailing(add_island("Skua"), 10)
    (bucket, lot) = depot.cleared_bucket("A")
    (path, body) = ("{bucket.path}/board", just("sailing_id", sailing))
    expect refusal(path, body) == "not_allocated"
    lot.allocate(sailing)
    bucket.move(depot.shed)
    bucket.open()
    bucket.seal()
    expect refusal(path, body) == "not_cleared"
    expect warden().get("/sailings/{sailing}/containers").text_at("items.0.obstacle")
      == "not_cleared"

    bucket.move(depot.lab)
    bucket.open()
    bucket.pass()
    expect refusal(path, body) == "container_open"
    bucket.seal()
    expect warden().get("/sailings/{sailing}/containers").json_at("items.0.may_sail") == "true"
    expect act(path, body).text_at("state") == "aboard"
    expect refusal(path, body) == "container_aboard"
    expect refusal("{bucket.path}/open") == "container_aboard"
    expect refusal("{lot.path}/allocate", `{"sailing_id":null}`) == "container_aboard"
  })
}

test "the boat waits until a container that has lost its clearance is unloaded" {
  with_depot(depot => {
    sailing = add_sailing(add_island("Skua"), 10)
    exposed = depot.boarded_bucket("A", depot.shed, sailing)
    safe = depot.boarded_bucket("B", depot.barn, sailing)
    find_pest(depot.shed)
    expect refusal("/sailings/{sailing}/depart") == "uncleared_aboard"
    expect refusal("{exposed.path}/checks", scene.clear) == "container_aboard"
    act("{exposed.path}/unload", just("room_id", depot.barn))
    act("/sailings/{sailing}/depart")

    expect safe.show().text_at("state") == "sailed" and exposed.status() == "pest"
    expect refusal("{safe.path}/unload", just("room_id", depot.barn)) == "container_sailed"
    expect refusal("{exposed.path}/board", just("sailing_id", sailing)) == "sailing_departed"
    expect scene.add_bucket("B", depot.lab).status() == "unchecked"
  })
}

test "a pest that's reported while the boat is loaded stops it, unless it has already left" {
  with_depot(depot => {
    sailing = add_sailing(add_island("Skua"), 10)
    (bucket, lot) = depot.cleared_bucket("A")
    lot.allocate(sailing)
    bucket.move(depot.shed)
    requests: List<(Text, Text)> = [
      ("{bucket.path}/board", just("sailing_id", sailing)),
      ("/rooms/{depot.shed}/checks", scene.pest),
      ("/sailings/{sailing}/depart", ""),
    ]

    (first, stride) = (each(0..3), each(1, 2))
    _ = tasks.map_index(3, i => {
      (path, body) = requests[(first + i * stride) % 3]
      expect warden().post(path, body).status() is 200 | 201 | 409
    })

    latest =
      test_db.rows("select action from event order by id desc limit 3").map(row => row[0] else "")
    has_sailed = bucket.show().text_at("state") == "sailed"
    expect has_sailed == (latest == ["found_pest", "depart", "board"]) and bucket.status() == "pest"
  })
}

test "a pest in one container on the boat exposes the rest of the cargo" {
  with_depot(depot => {
    sailing = add_sailing(add_island("Skua"), 10)
    gnawed = depot.boarded_bucket("A", depot.shed, sailing)
    other = depot.boarded_bucket("B", depot.barn, sailing)
    act("{gnawed.path}/checks", scene.pest)
    act("{gnawed.path}/unload", just("room_id", depot.shed))
    expect other.status() == "pest" and refusal("/sailings/{sailing}/depart") == "uncleared_aboard"
  })
}

test "goods that miss the boat go back to spare stock, and show as missing from its order" {
  with_depot(depot => {
    sailing = add_sailing(add_island("Skua"), 10)
    scene.order(sailing, depot.rice, 20)
    _ = depot.boarded_bucket("A", depot.barn, sailing)
    for lot in [depot.receive(3, depot.shed), depot.cleared_bucket("B").1] { lot.allocate(sailing) }
    act("/sailings/{sailing}/depart")
    expect scene.tally_of(sailing) == [20, 5, 0, 15, 0]
    find_pest(depot.shed)
    expect warden().get("/reinspections").text_at("items.0.priority") == "spare"
  })
}

test "a pest on one boat doesn't hold up another" {
  with_depot(depot => {
    (held, free) = (add_sailing(add_island("Skua"), 10), add_sailing(add_island("Tern"), 10))
    gnawed = depot.boarded_bucket("A", depot.shed, held)
    other = depot.boarded_bucket("B", depot.shed, free)
    act("{gnawed.path}/checks", scene.pest)
    act("/sailings/{free}/depart")
    expect other.status() == "cleared" and other.show().text_at("state") == "sailed"
    expect gnawed.show().text_at("state") == "aboard"
    expect refusal("/sailings/{held}/depart") == "uncleared_aboard"
  })
}
