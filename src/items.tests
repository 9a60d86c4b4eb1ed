import keys { KeyChecks }
import server/scenarios
import ./scene { refusal, with_server }

with scenarios
with Keys, KeyChecks = scene.test_keys()

test "an item needs a name of its own" {
  with_server(() => {
    _ = scene.add_item("Rice")
    expect refusal("/items", `{"name":"Rice","kind":"food","unit":"kg"}`) == "name_taken"
  })
}
