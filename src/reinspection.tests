import keys { KeyChecks }
import server/scenarios
import ./scene {
  act, add_island, add_sailing, order, reinspections, report_pest, warden, with_depot,
}

with scenarios
with Keys, KeyChecks = scene.test_keys()

test "the next sailing's essentials come first, and the list follows a change of plan" {
  with_depot(depot => {
    (later, next) = (add_sailing(add_island("Skua"), 20), add_sailing(add_island("Tern"), 10))
    spare = depot.receive(1, depot.shed)
    var paths = List<Text>()
    for sailing in [later, next] {
      for item in [depot.tea, depot.rice] {
        order(sailing, item, 5, is_essential: item == depot.rice)
        lot = depot.receive(5, depot.shed, item)
        lot.allocate(sailing)
        paths.push(lot.path)
      }
    }

    expect reinspections().is_empty()
    report_pest("/rooms/{depot.shed}")
    expect reinspections() == paths.reversed() + [spare.path]
    listed = warden().get("/reinspections")
    for i, priority in ["next_sailing_essential", "allocated", "allocated", "allocated", "spare"] {
      expect listed.text_at("items.{i}.priority") == priority
    }

    // Two sailings at one time are both the next.
    act("/sailings/{later}/reschedule", `{"departs_at":"2027-03-10T08:00:00Z"}`)
    expect reinspections() == [paths[1], paths[3], paths[0], paths[2], spare.path]
  })
}

test "a container is listed once, by its most urgent goods, which stay listed until inspected" {
  with_depot(depot => {
    sailing = add_sailing(add_island("Skua"), 10)
    order(sailing, depot.rice, 5, is_essential: true)
    (empty, mixed) = (scene.add_bucket("A", depot.shed), scene.add_bucket("B", depot.shed))
    (tea, rice) = (depot.receive(1, depot.shed, depot.tea), depot.receive(5, depot.shed))
    rice.allocate(sailing)
    for lot in [tea, rice] { lot.pack(mixed) }
    report_pest("/rooms/{depot.shed}")
    scene.clear_room(depot.shed)
    expect reinspections() == [mixed.path, empty.path]

    mixed.move(depot.lab)
    rice.unpack()
    mixed.pass()
    expect reinspections() == [rice.path, empty.path]
  })
}

test "what has already sailed is listed until it's checked on the island" {
  with_depot(depot => {
    sailing = add_sailing(add_island("Skua"), 10)
    exposed = depot.boarded_bucket("A", depot.shed, sailing)
    beside_it = depot.boarded_bucket("B", depot.barn, sailing)
    _ = depot.bucket_for("Left behind", sailing)
    act("/sailings/{sailing}/depart")
    report_pest("/rooms/{depot.shed}")
    expect reinspections() == [exposed.path]
    expect warden().get("/reinspections").text_at("items.0.priority") == "on_island"

    found = act("{exposed.path}/checks", scene.pest)
    expect found.json_at("exposed") == `{"lots":2,"containers":2}`
    expect reinspections() == [exposed.path, beside_it.path]
    exposed.treat()
    for bucket in [exposed, beside_it] { bucket.pass() }
    expect reinspections().is_empty()
  })
}

test "once a boat has left, the following one's essentials come first, and then what's on the island" {
  with_depot(depot => {
    island = add_island("Skua")
    (first, second) = (add_sailing(island, 10), add_sailing(island, 20))
    for sailing in [first, second] { order(sailing, depot.rice, 5, is_essential: true) }
    spare = depot.receive(1, depot.shed)
    (tea, rice) = (depot.receive(5, depot.shed, depot.tea), depot.receive(5, depot.shed))
    for lot in [tea, rice] { lot.allocate(second) }
    landed = depot.boarded_bucket("A", depot.barn, first)
    report_pest("/rooms/{depot.shed}")
    expect scene.reinspection_jobs()[0] == (rice.path, "allocated")

    act("/sailings/{first}/depart")
    report_pest("/rooms/{depot.barn}")
    expect scene.reinspection_jobs() == [
      (rice.path, "next_sailing_essential"),
      (landed.path, "on_island"),
      (tea.path, "allocated"),
      (spare.path, "spare"),
    ]
  })
}

test "sailings that are centuries or a microsecond apart are ranked by time, across pages" {
  with_depot(depot => {
    island = add_island("Skua")
    latest_first = [
      "9999-12-31T23:59:59Z",
      "2027-03-10T08:00:00.000001Z",
      "2027-03-10T21:00:00+13:00",
      "1969-12-31T23:59:59Z",
      "0001-01-01T00:00:00Z",
    ]

    paths = latest_first.map(time => {
      sailing = add_sailing(island, 10)
      act("/sailings/{sailing}/reschedule", json.object().put("departs_at", time).finish())
      order(sailing, depot.rice, 5, is_essential: true)
      lot = depot.receive(5, depot.shed)
      lot.allocate(sailing)
      copy lot.path
    })

    report_pest("/rooms/{depot.shed}")
    jobs = scene.reinspection_jobs(page_size: 1)
    expect jobs.map(job => job.0) == paths.reversed()
    expect jobs.count(job => job.1 == "next_sailing_essential") == 1
  })
}
