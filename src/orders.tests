import keys { KeyChecks }
import server/scenarios
import ./scene { add_island, add_sailing, order, tally_of, warden, with_depot }

with scenarios
with Keys, KeyChecks = scene.test_keys()

test "an order shows what's cleared, awaiting inspection and missing" {
  with_depot(depot => {
    sailing = add_sailing(add_island("Skua"), 10)
    order(sailing, depot.rice, 10)
    (bucket, packed) = depot.cleared_bucket("A")
    expect tally_of(sailing) == [10, 0, 0, 10, 0]
    packed.allocate(sailing)
    depot.receive(3, depot.barn).allocate(sailing)
    expect tally_of(sailing) == [10, 5, 3, 2, 0]
    depot.receive(6, depot.barn).allocate(sailing)
    expect tally_of(sailing) == [10, 5, 5, 0, 4]

    bucket.move(depot.shed)
    scene.report_pest("/rooms/{depot.shed}")
    expect tally_of(sailing) == [10, 0, 10, 0, 4]
    order(sailing, depot.rice, 20)
    expect tally_of(sailing) == [20, 0, 14, 6, 0]
    expect warden().delete("/sailings/{sailing}/order/{depot.rice}").status() == 204
    expect tally_of(sailing) == [0, 0, 0, 0, 14]
  })
}

test "goods count toward one order at a time" {
  with_depot(depot => {
    (skua, tern) = (add_sailing(add_island("Skua"), 10), add_sailing(add_island("Tern"), 11))
    for sailing in [skua, tern] { order(sailing, depot.rice, 5) }
    lot = depot.receive(5, depot.shed)
    lot.allocate(skua)
    lot.split(2).allocate(tern)
    expect tally_of(skua) == [5, 0, 3, 2, 0] and tally_of(tern) == [5, 0, 2, 3, 0]

    lot.split(1).discard()
    expect tally_of(skua) == [5, 0, 2, 3, 0]
    expect warden().post("{lot.path}/allocate", `{}`).status() == 400
    scene.act("{lot.path}/allocate", `{"sailing_id":null}`)
    expect tally_of(skua) == [5, 0, 0, 5, 0]
  })
}

test "an island's order is that of its next sailing, even an overdue one" {
  with_depot(_ => {
    island = add_island("Skua")
    expect warden().get("/islands/{island}/order").status() == 404
    (later, overdue) = (add_sailing(island, 10), add_sailing(island, 1))
    _ = add_sailing(add_island("Tern"), 5)
    expect warden().get("/islands/{island}/order").int_at("sailing.id") == overdue
    scene.act("/sailings/{overdue}/depart")
    expect warden().get("/islands/{island}/order").int_at("sailing.id") == later
  })
}

test "a line is deleted once, which is journaled as an order of nothing" {
  with_depot(depot => {
    sailing = add_sailing(add_island("Skua"), 10)
    order(sailing, depot.rice, 5)
    line = "/sailings/{sailing}/order/{depot.rice}"
    expect warden().delete(line).status() == 204
    before = scene.latest_event()
    expect warden().delete(line).status() == 404 and scene.latest_event() == before

    expect scene.actions("sailing_id={sailing}") == ["add_sailing", "order", "order"]
    logged = warden().get("/events?sailing_id={sailing}")
    expect logged.int_at("items.1.quantity") == 5 and logged.int_at("items.2.quantity") == 0
  })
}

test "in a tie, an island's order is that of the sailing that was planned first" {
  with_depot(_ => {
    island = add_island("Skua")
    (first, _) = (add_sailing(island, 10), add_sailing(island, 10))
    expect warden().get("/islands/{island}/order").int_at("sailing.id") == first
  })
}
