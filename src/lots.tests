import json
import keys { KeyChecks }
import tasks
import server/scenarios
import ./scene { Thing, add_bucket, just, refusal, tally_of, warden, with_depot, with_port }

with scenarios
with Keys, KeyChecks = scene.test_keys()

fn lot_ids(query: Str = "") -> List<Int> {
  json.parse(warden().get("/lots{query}").body).at("items").items().map(lot => lot.at("id").int())
}

test "goods arrive unchecked, and are followed from room to room" {
  with_depot(depot => {
    lot = depot.receive(5, depot.shed)
    expect lot.status() == "unchecked"
    lot.move(depot.lab)
    expect lot.show().int_at("room_id") == depot.lab and lot.status() == "unchecked"
    expect lot.show().json_at("clearance.trail") == "[{depot.lab},{depot.shed}]"
    expect warden().get("/events?lot_id={lot.id}").text_at("items.1.action") == "move"

    expect warden().get("/lots?room_id={depot.lab}&is_cleared=false").int_at("items.size") == 1
    expect warden().get("/lots?room_id={depot.shed}").int_at("items.size") == 0
    expect warden().get("/lots?is_cleared=true").int_at("items.size") == 0
  })
}

test "lots are listed by item, room or sailing, and an unknown filter is ignored" {
  with_port((depot, port) => {
    ((_, rice), tea) = (depot.bucket_for("X", port.next), depot.receive(1, depot.lab, depot.tea))
    expect lot_ids("?item_id={depot.tea}") == [tea.id]
    expect lot_ids("?room_id={depot.lab}") == [tea.id]
    expect lot_ids("?sailing_id={port.next}") == [rice.id]
    expect lot_ids("?color=red") == [rice.id, tea.id]
  })
}

test "a lot needs a real item, a real room and a quantity in range" {
  with_depot(_ => {
    for (body, status) in [
      (`{"item_id":9,"quantity":1,"room_id":1}`, 404),
      (`{"item_id":1,"quantity":1,"room_id":9}`, 404),
      (`{"item_id":1,"quantity":0,"room_id":1}`, 400),
      (`{"item_id":1,"quantity":1.5,"room_id":1}`, 400),
      (`{"item_id":1,"quantity":1000000001,"room_id":1}`, 400),
      (`{"item_id":1,"quantity":1000000000,"room_id":1}`, 201),
    ] {
      expect warden().post("/lots", body).status() == status
    }
  })
}

test "goods travel with their container, and only go in or out while it's open" {
  with_depot(depot => {
    (lot, bucket) = (depot.receive(5, depot.shed), add_bucket("B1", depot.lab))
    into_bucket = just("container_id", bucket.id)
    expect refusal("{lot.path}/unpack") == "lot_loose"
    expect refusal("{lot.path}/pack", into_bucket) == "different_rooms"
    lot.move(depot.lab)
    lot.pack(bucket)
    expect refusal("{lot.path}/pack", into_bucket) == "lot_packed"
    expect refusal("{lot.path}/move", just("room_id", depot.shed)) == "lot_packed"

    bucket.seal()
    bucket.move(depot.barn)
    expect bucket.show().int_at("lots.0.id") == lot.id
    expect refusal("{lot.path}/unpack") == "container_sealed"
    expect refusal("{depot.receive(1, depot.barn).path}/pack", into_bucket) == "container_sealed"
    bucket.open()
    lot.unpack()
    expect lot.show().int_at("room_id") == depot.barn and bucket.show().int_at("lots.size") == 0
  })
}

test "when two packers pack a lot at once, it goes in one container" {
  with_depot(depot => {
    lot = depot.receive(5, depot.lab)
    buckets = [add_bucket("B1", depot.lab), add_bucket("B2", depot.lab)]
    statuses = tasks.map_index(
      2,
      i => warden().post("{lot.path}/pack", just("container_id", buckets[i].id)).status(),
    )
    expect statuses.sorted() == [200, 409]
    expect buckets.sum(bucket => bucket.show().int_at("lots.size")) == 1
  })
}

test "a split keeps the total, and both parts have the same past" {
  with_depot(depot => {
    lot = depot.receive(5, depot.shed)
    expect refusal("{lot.path}/split", just("quantity", 5)) == "lot_too_small"
    new = lot.split(2)
    expect lot.show().int_at("quantity") == 3 and new.show().int_at("quantity") == 2
    expect new.show().json_at("clearance") == lot.show().json_at("clearance")
    expect warden().get("/events?lot_id={new.id}").int_at("items.0.lot_id") == lot.id
  })
}

test "a retry doesn't split twice, even if a reply is lost" {
  with_depot(depot => {
    (lot, client) = (depot.receive(5, depot.shed), warden().with_header("idempotency-key", "k"))
    _ = simulate(only: [:lost_reply], () => client.post("{lot.path}/split", just("quantity", 2)))
    expect client.post("{lot.path}/split", just("quantity", 2)).status() == 201
    expect lot.show().int_at("quantity") == 3 and warden().get("/lots").int_at("items.size") == 2
  })
}

test "a discarded lot leaves the stock, and stays in the journal" {
  with_depot(depot => {
    lot = depot.receive(5, depot.shed)
    lot.discard()
    expect lot.show().status() == 404 and warden().get("/lots").int_at("items.size") == 0
    expect warden().get("/events?lot_id={lot.id}").text_at("items.1.note") == scene.discard_note
  })
}

// ## Merging

fn Thing.merge_refusal(self, poured: Thing) -> Text {
  refusal("{@path}/merge", just("lot_id", poured.id))
}

fn merge_count() -> Int { scene.actions().count(action => action == "merge") }

test "a packer pours one lot into another, and the journal has that under both" {
  with_depot(depot => {
    a = depot.receive(10, depot.lab)
    b = a.split(4)
    (packer, from_b) = (scene.add_person("pat", "packer"), just("lot_id", b.id))
    merged = packer.post("{a.path}/merge", from_b)
    expect merged.status() == 200 and merged.body == a.show().body
    expect merged.int_at("id") == a.id and merged.int_at("quantity") == 10
    expect merged.json_at("clearance.is_cleared") == "false"
    expect b.show().status() == 404 and lot_ids() == [a.id]

    (of_a, of_b) = (warden().get("/events?lot_id={a.id}"), warden().get("/events?lot_id={b.id}"))
    expect of_a.int_at("items.size") == 3 and of_b.int_at("items.size") == 2
    expect of_a.json_at("items.2") == of_b.json_at("items.1")
    expect of_a.text_at("items.2.action") == "merge" and of_a.int_at("items.2.quantity") == 4
    expect of_a.int_at("items.2.lot_id") == b.id and of_a.int_at("items.2.new_lot_id") == a.id

    expect packer.post("{a.path}/merge", from_b).status() == 404
    for poured in [a, b] {
      expect packer.post("{b.path}/merge", just("lot_id", poured.id)).status() == 404
    }
  })
}

test "two cleared lots make one that can board with no new check" {
  with_port((depot, port) => {
    scene.order(port.next, depot.rice, 20)
    (a, b) = (depot.receive(6, depot.lab), depot.receive(5, depot.lab))
    for lot in [a, b] {
      lot.allocate(port.next)
      lot.pass()
    }

    expect tally_of(port.next) == [20, 11, 0, 9, 0]
    clearance = a.show().json_at("clearance")
    merged = a.merge(b)
    expect merged.int_at("quantity") == 11 and merged.json_at("clearance") == clearance
    expect a.status() == "cleared" and tally_of(port.next) == [20, 11, 0, 9, 0]

    bucket = add_bucket("B1", depot.lab)
    bucket.pass()
    a.pack(bucket)
    bucket.seal()
    bucket.board(port.next)
  })
}

test "odd ends that are merged need only one check" {
  with_port((depot, port) => {
    scene.order(port.next, depot.rice, 20)
    [a, b, c] = [3, 4, 5].map(quantity => depot.receive(quantity, depot.lab)) else panic("three")
    for lot in [a, b, c] { lot.allocate(port.next) }
    b.merge(a)
    expect c.merge(b).int_at("quantity") == 12 and lot_ids() == [c.id]
    expect tally_of(port.next) == [20, 0, 12, 8, 0]
    c.pass()
    expect tally_of(port.next) == [20, 12, 0, 8, 0]
  })
}

test "a merge gets the first refusal that applies, and then changes nothing" {
  with_port((depot, port) => {
    (a, packed) = (depot.receive(1, depot.lab), depot.receive(1, depot.lab))
    packed.pack(add_bucket("B1", depot.lab))
    (far_tea, tea) =
      (depot.receive(1, port.lab_2, depot.tea), depot.receive(1, depot.lab, depot.tea))
    (for_s, for_t) = (depot.receive(1_000_000_000, depot.lab), depot.receive(1, depot.lab))
    for lot in [tea, for_s] { lot.allocate(port.next) }
    for_t.allocate(port.later)

    before = (warden().get("/lots").body, scene.latest_event())
    for (one, other, code) in [
      (a, a, "same_lot"),
      (packed, packed, "same_lot"),
      (a, packed, "lot_packed"),
      (far_tea, packed, "lot_packed"),
      (a, far_tea, "different_rooms"),
      (a, tea, "different_items"),
      (a, for_s, "different_sailings"),
      (for_s, for_t, "different_sailings"),
    ] {
      expect one.merge_refusal(other) == code and other.merge_refusal(one) == code
    }

    expect (warden().get("/lots").body, scene.latest_event()) == before
  })
}

test "a merged lot can have up to a billion" {
  with_depot(depot => {
    [a, b, c] =
      [999_999_999, 2, 1].map(quantity => depot.receive(quantity, depot.lab)) else panic("three")
    expect a.merge_refusal(b) == "lot_too_large" and lot_ids() == [a.id, b.id, c.id]
    expect a.merge(c).int_at("quantity") == 1_000_000_000
  })
}

test "a retry doesn't merge twice, and a merge has to name a lot" {
  with_depot(depot => {
    (a, b) = (depot.receive(6, depot.lab), depot.receive(5, depot.lab))
    for _ in 0..2 {
      reply =
        warden().with_header("idempotency-key", "k").post("{a.path}/merge", just("lot_id", b.id))
      expect reply.status() == 200 and reply.int_at("id") == a.id and reply.int_at("quantity") == 11
    }

    expect merge_count() == 1 and warden().post("{a.path}/merge", "\{}").status() == 400
  })
}

test "when two packers pour a lot at once, or two into each other, no goods are made or lost" {
  with_depot(depot => {
    lots = [1, 2, 4].map(quantity => depot.receive(quantity, depot.lab))
    pours = [(0, 1), each((1, 0), (2, 1))]
    statuses = tasks.map_index(2, i => {
      (into, poured) = pours[i]
      warden().post("{lots[into].path}/merge", just("lot_id", lots[poured].id)).status()
    })

    expect statuses.sorted() == [200, 404] and merge_count() == 1
    expect lot_ids().sum(id => warden().get("/lots/{id}").int_at("quantity")) == 7
  })
}

test "a merge leaves nothing cleared that wasn't, whichever lot is poured" {
  with_port((depot, port) => {
    (cleared, other) = (depot.receive(6, depot.lab), depot.receive(5, depot.shed))
    cleared.pass()
    has_pest = each(false, true)
    if has_pest { scene.report_pest("/rooms/{depot.shed}") }
    other.move(depot.lab)
    for lot in [cleared, other] { lot.allocate(port.next) }

    (into, poured) = each((cleared, other), (other, cleared))
    begun = into.check_path()
    into.merge(poured)
    expect tally_of(port.next) == [15, 0, 11, 4, 0]
    expect scene.reinspections() == if has_pest { [into.path] } else { [] }
    expect refusal(begun, scene.clear) == "exposed_since"
  })
}

test "unchecked goods that are poured into a cleared lot expose it, as packing them would" {
  with_depot(depot => {
    (cleared, unchecked) = (depot.receive(10, depot.lab), depot.receive(1, depot.lab))
    cleared.pass()
    merged = cleared.merge(unchecked)
    expect merged.int_at("quantity") == 11 and merged.json_at("clearance.is_cleared") == "false"
    expect merged.text_at("clearance.exposure_cause") == "packed_with_uncleared"
    logged = warden().get("/events?from={merged.int_at("clearance.exposure_event")}")
    expect logged.int_at("items.size") == 1 and logged.text_at("items.0.action") == "merge"
  })
}

test "a merged lot is held, and exposed, by a room or a boat that either lot was in" {
  with_port((depot, port) => {
    ((bucket, traveled), stayed) = (depot.bucket_for("A", port.later), depot.receive(5, depot.lab))
    stayed.pass()
    bucket.move(depot.shed)
    bucket.board(port.later)
    bucket.unload(depot.lab)
    bucket.open()
    traveled.unpack()
    for lot in [traveled, stayed] { lot.allocate(port.next) }
    place = each("/rooms/{depot.shed}", "/sailings/{port.later}")
    scene.sight(place)

    (into, poured) = each((stayed, traveled), (traveled, stayed))
    into.merge(poured)
    fresh = add_bucket("B", depot.lab)
    fresh.pass()
    into.pack(fresh)
    fresh.seal()
    expect into.status() == "cleared" and fresh.boarding_refusal(port.next) == "held"
    expect scene.report_pest(place) == (1, 2) and into.status() == "pest"
  })
}

test "a merged lot is a carrier if either was, so its room stays closed until it's treated" {
  with_depot(depot => {
    (carrier, other) = (depot.receive(6, depot.lab), depot.receive(5, depot.lab))
    scene.report_pest(carrier.path)
    (into, poured) = each((other, carrier), (carrier, other))
    into.merge(poured)
    expect into.is_carrier() and refusal("/rooms/{depot.lab}/checks", scene.clear) == "untreated"
    into.treat()
    scene.clear_room(depot.lab)
  })
}
