import keys { KeyChecks }
import server/scenarios
import ./scene { act, refusal, warden, with_server }

with scenarios
with Keys, KeyChecks = scene.test_keys()

test "sailings are listed by their time, which can change" {
  with_server(() => {
    island = scene.add_island("Skua")
    expect refusal("/islands", `{"name":"Skua"}`) == "name_taken"
    (late, early) = (scene.add_sailing(island, 20), scene.add_sailing(island, 10))
    expect warden().get("/sailings").int_at("items.0.id") == early
    act("/sailings/{early}/reschedule", `{"departs_at":"2027-03-21T08:00:00Z"}`)
    expect warden().get("/sailings").int_at("items.0.id") == late
    expect warden().get("/sailings?has_departed=true").int_at("items.size") == 0
  })
}
