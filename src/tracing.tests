import keys { KeyChecks }
import tasks
import server/scenarios
import ./scene { clear_room, find_pest, with_depot }

with scenarios
with Keys, KeyChecks = scene.test_keys()

test "a pest exposes what's been in the store since its last clear check, and nothing else" {
  with_depot(depot => {
    (left_before, _) = depot.cleared_bucket("A")
    (left_after, _) = depot.cleared_bucket("B")
    (stayed, _) = depot.cleared_bucket("C")
    (elsewhere, _) = depot.cleared_bucket("D")
    for bucket in [left_before, left_after, stayed] { bucket.move(depot.shed) }
    left_before.move(depot.barn)
    clear_room(depot.shed)
    left_after.move(depot.barn)

    expect find_pest(depot.shed).json_at("exposed") == `{"lots":2,"containers":2}`
    expect left_after.status() == "pest" and stayed.status() == "pest"
    expect left_before.status() == "cleared" and elsewhere.status() == "cleared"
    elsewhere.move(depot.shed)
    expect elsewhere.status() == "pest"
  })
}

test "a pest is traced through repacking, to goods that were never in the store" {
  with_depot(depot => {
    (first, carrier) = depot.cleared_bucket("A")
    (second, neighbor) = depot.cleared_bucket("B")
    (third, stranger) = depot.cleared_bucket("C")
    first.move(depot.shed)
    first.move(depot.lab)
    for bucket in [first, second, third] { bucket.open() }
    carrier.unpack()
    carrier.split(1).pack(second)
    neighbor.unpack()
    neighbor.pack(third)
    expect stranger.status() == "cleared"

    find_pest(depot.shed)
    for thing in [first, second, third, carrier, neighbor, stranger] {
      expect thing.status() == "pest"
    }
  })
}

test "what was inspected after it left the store stays cleared" {
  with_depot(depot => {
    lot = depot.receive(5, depot.shed)
    lot.move(depot.lab)
    lot.pass()
    find_pest(depot.shed)
    expect lot.status() == "cleared"
  })
}

test "a bucket that's carried in as the pest is reported is exposed, whichever comes first" {
  with_depot(depot => {
    (bucket, lot) = depot.cleared_bucket("A")
    mover = each(0, 1)
    _ = tasks.map_index(2, i => if i == mover {
      bucket.move(depot.shed)
    } else {
      _ = find_pest(depot.shed)
    })

    expect bucket.status() == "pest" and lot.status() == "pest"
  })
}

test "whatever fails, a pest report takes effect wholly or not at all" {
  set_time_limit(5m)
  with_depot(depot => {
    (bucket, lot) = depot.cleared_bucket("A")
    reply = simulate(() => scene.warden().post("/rooms/{depot.lab}/checks", scene.pest))
    is_infested = scene.warden().get("/rooms").json_at("items.0.is_infested") == "true"
    if reply.end is :status(201) { expect is_infested }
    for thing in [bucket, lot] {
      expect thing.status() == if is_infested { "pest" } else { "cleared" }
    }
  })
}
