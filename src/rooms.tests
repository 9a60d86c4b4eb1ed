import keys { KeyChecks }
import server/scenarios
import ./scene { refusal, warden, with_server }

with scenarios
with Keys, KeyChecks = scene.test_keys()

test "a room needs a kind, and a name of its own" {
  with_server(() => {
    _ = scene.add_room("Shed", "store")
    expect refusal("/rooms", `{"name":"Shed","kind":"clean"}`) == "name_taken"
    expect warden().post("/rooms", `{"name":" ","kind":"clean"}`).status() == 400
    expect warden().post("/rooms", `{"name":"Lab"}`).status() == 400
  })
}
