import server/access_test { Customer }
import server/request_search
import server/scenarios { anonymous }
import ./scene { act, add_person, with_server }

with scenarios
with Keys, KeyChecks = scene.test_keys()

test "only wardens hand out tokens, and a new token ends the last one" {
  with_server(() => {
    ann = add_person("ann", "inspector")
    expect anonymous().post("/accounts/2/token", "").status() == 401
    expect ann.post("/accounts/2/token", "").status() == 403
    act("/accounts/2/token")
    expect ann.post("/accounts/2/token", "").status() == 401
  })
}

// Uses every route once, so that the two tests below have requests to start from.
fn set_up_team(name: Str) -> Customer {
  (inspector, packer) = (add_person("{name} i", "inspector"), add_person("{name} p", "packer"))
  (lab, shed) = (scene.add_room("{name} lab", "clean"), scene.add_room("{name} shed", "store"))
  rice = scene.add_item("{name} rice")
  depot = scene.Depot { lab, shed, barn: shed, rice, tea: rice }
  sailing = scene.add_sailing(scene.add_island(name), 10)
  scene.order(sailing, rice, 5)

  loose = depot.receive(5, shed)
  scene.report_pest("/rooms/{shed}")
  scene.clear_room(shed)
  spare = scene.add_bucket("{name} spare", shed)
  loose.pack(spare)
  loose.unpack()
  loose.merge(loose.split(1))
  loose.split(1).pack(spare)
  (reopened, _) = depot.cleared_bucket("{name} reopened")
  reopened.open()
  act(reopened.check_path(), scene.clear)
  _ = depot.boarded_bucket("{name} aboard", shed, sailing)
  depot.boarded_bucket("{name} unloaded", shed, sailing).unload(shed)

  for place in ["/sailings/{sailing}", "/rooms/{lab}"] {
    act("{place}/checks?pest_event=0", scene.clear)
    act("{place}/sightings", `{"note":"A mouse"}`)
    act("{place}/checks", scene.clear)
  }

  // These are left as carriers, so that the search can treat them or take them anywhere.
  barn = scene.add_room("{name} barn", "store")
  for carrier in [depot.receive(5, barn), scene.add_bucket("{name} gnawed", barn)] {
    scene.report_pest(carrier.path)
    carrier.treat()
    scene.report_pest(carrier.path)
  }

  planning = "POST PUT DELETE /accounts/* /rooms /items /islands /sailings"
  scheduling = "POST PUT DELETE /sailings/:id/reschedule /sailings/:id/order/* /sailings/:id/depart"
  Customer {
    people: [add_person("{name} w", "warden"), inspector, packer],
    refused: [
      (inspector, planning),
      (inspector, scheduling),
      (packer, planning),
      (packer, scheduling),
      (packer, "POST /lots/:id/treat /containers/:id/treat"),
      (
        packer,
        "POST /rooms/:id/checks /sailings/:id/checks /lots/:id/checks /containers/:id/checks",
      ),
    ],
  }
}

test "each role is kept to its own routes" {
  set_time_limit(10m)
  access_test.run(with_server, set_up_team, [:shared("/*")])
}

test "no request breaks a rule or gets a 500" (seed: request_search.Seed) {
  set_time_limit(10m)
  request_search.run(with_server, seed, set_up_team)
}
