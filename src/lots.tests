import keys { KeyChecks }
import tasks
import server/scenarios
import ./scene { act, add_bucket, just, refusal, warden, with_depot }

with scenarios
with Keys, KeyChecks = scene.test_keys()

test "goods arrive unchecked, and are followed from room to room" {
  with_depot(depot => {
    lot = depot.receive(5, depot.shed)
    expect lot.status() == "unchecked"
    lot.move(depot.lab)
    expect lot.show().int_at("room_id") == depot.lab and lot.status() == "unchecked"
    expect lot.show().json_at("clearance.trail") == "[{depot.lab},{depot.shed}]"
    expect warden().get("/events?lot_id={lot.id}").text_at("items.1.action") == "move"

    expect warden().get("/lots?room_id={depot.lab}&is_cleared=false").int_at("items.size") == 1
    expect warden().get("/lots?room_id={depot.shed}").int_at("items.size") == 0
    expect warden().get("/lots?is_cleared=true").int_at("items.size") == 0
  })
}

test "a lot needs a real item, a real room and a quantity in range" {
  with_depot(_ => {
    for (body, status) in [
      (`{"item_id":9,"quantity":1,"room_id":1}`, 404),
      (`{"item_id":1,"quantity":1,"room_id":9}`, 404),
      (`{"item_id":1,"quantity":0,"room_id":1}`, 400),
      (`{"item_id":1,"quantity":1.5,"room_id":1}`, 400),
      (`{"item_id":1,"quantity":1000000001,"room_id":1}`, 400),
      (`{"item_id":1,"quantity":1000000000,"room_id":1}`, 201),
    ] {
      expect warden().post("/lots", body).status() == status
    }
  })
}

test "goods travel with their container, and only go in or out while it's open" {
  with_depot(depot => {
    (lot, bucket) = (depot.receive(5, depot.shed), add_bucket("B1", depot.lab))
    into_bucket = just("container_id", bucket.id)
    expect refusal("{lot.path}/unpack") == "lot_loose"
    expect refusal("{lot.path}/pack", into_bucket) == "different_rooms"
    lot.move(depot.lab)
    lot.pack(bucket)
    expect refusal("{lot.path}/pack", into_bucket) == "lot_packed"
    expect refusal("{lot.path}/move", just("room_id", depot.shed)) == "lot_packed"

    bucket.seal()
    bucket.move(depot.barn)
    expect bucket.show().int_at("lots.0.id") == lot.id
    expect refusal("{lot.path}/unpack") == "container_sealed"
    expect refusal("{depot.receive(1, depot.barn).path}/pack", into_bucket) == "container_sealed"
    bucket.open()
    lot.unpack()
    expect lot.show().int_at("room_id") == depot.barn and bucket.show().int_at("lots.size") == 0
  })
}

test "when two packers pack a lot at once, it goes in one container" {
  with_depot(depot => {
    lot = depot.receive(5, depot.lab)
    buckets = [add_bucket("B1", depot.lab), add_bucket("B2", depot.lab)]
    statuses = tasks.map_index(
      2,
      i => warden().post("{lot.path}/pack", just("container_id", buckets[i].id)).status(),
    )
    expect statuses.sorted() == [200, 409]
    expect buckets.sum(bucket => bucket.show().int_at("lots.size")) == 1
  })
}

test "a split keeps the total, and both parts have the same past" {
  with_depot(depot => {
    lot = depot.receive(5, depot.shed)
    expect refusal("{lot.path}/split", just("quantity", 5)) == "lot_too_small"
    new = lot.split(2)
    expect lot.show().int_at("quantity") == 3 and new.show().int_at("quantity") == 2
    expect new.show().json_at("clearance") == lot.show().json_at("clearance")
    expect warden().get("/events?lot_id={new.id}").int_at("items.0.lot_id") == lot.id
  })
}

test "a retry doesn't split twice, even if a reply is lost" {
  with_depot(depot => {
    (lot, client) = (depot.receive(5, depot.shed), warden().with_header("idempotency-key", "k"))
    _ = simulate(only: [:lost_reply], () => client.post("{lot.path}/split", just("quantity", 2)))
    expect client.post("{lot.path}/split", just("quantity", 2)).status() == 201
    expect lot.show().int_at("quantity") == 3 and warden().get("/lots").int_at("items.size") == 2
  })
}

test "a discarded lot leaves the stock, and stays in the journal" {
  with_depot(depot => {
    lot = depot.receive(5, depot.shed)
    act("{lot.path}/discard", `{"note":"Gnawed"}`)
    expect lot.show().status() == 404 and warden().get("/lots").int_at("items.size") == 0
    expect warden().get("/events?lot_id={lot.id}").text_at("items.1.note") == "Gnawed"
  })
}
