import json
import keys { KeyChecks }
import server/scenarios
import ./scene { refusal, warden, with_depot, with_port }

with scenarios
with Keys, KeyChecks = scene.test_keys()

test "a container starts open and unchecked, and is sealed, moved and opened" {
  with_depot(depot => {
    bucket = scene.add_bucket("B1", depot.lab)
    expect bucket.status() == "unchecked" and refusal("{bucket.path}/open") == "container_open"
    bucket.seal()
    expect bucket.status() == "unchecked" and refusal("{bucket.path}/seal") == "container_sealed"
    bucket.move(depot.shed)
    expect warden().get("/containers?room_id={depot.shed}&state=sealed").int_at("items.size") == 1
    expect warden().get("/containers?room_id={depot.lab}").int_at("items.size") == 0
    bucket.open()
    expect bucket.status() == "outside_clean_room"
  })
}

test "a label names one container" {
  with_depot(depot => {
    _ = scene.add_bucket("B1", depot.lab)
    second = scene.add_bucket("B2", depot.lab)
    expect refusal("/containers", `{"label":"B1","room_id":2}`) == "name_taken"
    expect warden().get("/containers?label=B2").int_at("items.0.id") == second.id
  })
}

fn new_bucket(label: Str, room: Int) -> Text {
  json.object().put("label", label).put("room_id", room).finish()
}

test "labels are compared exactly, and have up to 100 characters" {
  with_depot(depot => {
    labels: List<Text> = ["Blue 7", "blue 7", "é".repeat(100), "é".repeat(101)]
    expect labels.map(label => warden().post("/containers", new_bucket(label, depot.lab)).status())
      == [201, 201, 201, 400]
  })
}

test "a label can't be added again while a bucket that sailed with it is a carrier" {
  with_port((depot, port) => {
    (x, y) = (depot.bucket_for("Blue 7", port.next).0, depot.bucket_for("Y", port.next).0)
    for bucket in [x, y] { bucket.board(port.next) }
    scene.act("/sailings/{port.next}/depart")
    scene.report_pest(x.path)
    before = scene.latest_event()
    expect refusal("/containers", new_bucket("Blue 7", depot.shed)) == "untreated"
    expect scene.latest_event() == before
    _ = scene.add_bucket("Y", depot.shed)

    x.treat()
    back = scene.add_bucket("Blue 7", depot.shed)
    expect back.status() == "unchecked" and not back.is_carrier()
    expect scene.reinspections() == [x.path, y.path]
  })
}

test "any bucket that sailed with a label counts, and the other refusals come first" {
  with_port((depot, port) => {
    sailed = [port.next, port.later].map(sailing => {
      bucket = depot.boarded_bucket("Blue 7", depot.barn, sailing)
      scene.act("/sailings/{sailing}/depart")
      bucket
    })

    is_taken = each(false, true)
    if is_taken { _ = scene.add_bucket("Blue 7", depot.shed) }
    scene.report_pest(sailed[each(0, 1)].path)
    expect warden().post("/containers", new_bucket("Blue 7", 9)).status() == 404
    expect refusal("/containers", new_bucket("Blue 7", depot.shed))
      == if is_taken { "name_taken" } else { "untreated" }
  })
}
