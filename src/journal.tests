import keys { KeyChecks }
import tasks
import server/scenarios
import ./scene { add_person, add_room, refusal, warden, with_server }

with scenarios
with Keys, KeyChecks = scene.test_keys()

test "a change is recorded with who made it, and a refused one isn't" {
  with_server(() => {
    room =
      add_person("wendy", "warden").post("/rooms", `{"name":"Shed","kind":"store"}`).int_at("id")
    _ = refusal("/rooms", `{"name":"Shed","kind":"store"}`)
    expect warden().get("/events").int_at("items.size") == 3
    expect warden().get("/events?from=3").int_at("items.size") == 1

    events = warden().get("/events?room_id={room}")
    expect events.int_at("items.size") == 1
    expect events.text_at("items.0.action") == "add_room" and events.int_at("items.0.done_by") == 2
  })
}

test "changes that are made at once are numbered without a gap" {
  with_server(() => {
    _ = tasks.map_index(4, i => add_room("Shed {i}", "store"))
    events = warden().get("/events")
    for i in 0..4 { expect events.int_at("items.{i}.id") == i + 1 }
  })
}

test "a container's events include the packing of its goods, but not what came before" {
  scene.with_port((depot, port) => {
    (x, rice) = (scene.add_bucket("X", depot.lab), depot.receive(5, depot.lab))
    rice.allocate(port.next)
    rice.pack(x)
    x.pass()
    x.seal()
    _ = depot.receive(1, depot.lab, depot.tea)
    expect scene.actions("container_id={x.id}") == ["add_container", "pack", "found_clear", "seal"]
  })
}
