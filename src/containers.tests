import keys { KeyChecks }
import server/scenarios
import ./scene { refusal, warden, with_depot }

with scenarios
with Keys, KeyChecks = scene.test_keys()

test "a container starts open and unchecked, and is sealed, moved and opened" {
  with_depot(depot => {
    bucket = scene.add_bucket("B1", depot.lab)
    expect bucket.status() == "unchecked" and refusal("{bucket.path}/open") == "container_open"
    bucket.seal()
    expect bucket.status() == "unchecked" and refusal("{bucket.path}/seal") == "container_sealed"
    bucket.move(depot.shed)
    expect warden().get("/containers?room_id={depot.shed}&state=sealed").int_at("items.size") == 1
    expect warden().get("/containers?room_id={depot.lab}").int_at("items.size") == 0
    bucket.open()
    expect bucket.status() == "outside_clean_room"
  })
}

test "a label names one container" {
  with_depot(depot => {
    _ = scene.add_bucket("B1", depot.lab)
    second = scene.add_bucket("B2", depot.lab)
    expect refusal("/containers", `{"label":"B1","room_id":2}`) == "name_taken"
    expect warden().get("/containers?label=B2").int_at("items.0.id") == second.id
  })
}
