import server/scenarios { anonymous }
import ./scene { act, add_person, with_server }

with scenarios
with Keys, KeyChecks = scene.test_keys()

test "only wardens hand out tokens, and a new token ends the last one" {
  with_server(() => {
    ann = add_person("ann", "inspector")
    expect anonymous().post("/accounts/2/token", "").status() == 401
    expect ann.post("/accounts/2/token", "").status() == 403
    act("/accounts/2/token")
    expect ann.post("/accounts/2/token", "").status() == 401
  })
}
