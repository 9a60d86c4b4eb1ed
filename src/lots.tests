import keys { KeyChecks }
import server/scenarios
import ./scene { act, warden, with_depot }

with scenarios
with Keys, KeyChecks = scene.test_keys()

test "goods arrive unchecked, and are followed from room to room" {
  with_depot(depot => {
    lot = depot.receive(5, depot.shed)
    expect lot.status() == "unchecked"
    lot.move(depot.lab)
    expect lot.show().int_at("room_id") == depot.lab and lot.status() == "unchecked"
    expect lot.show().json_at("clearance.trail") == "[{depot.lab},{depot.shed}]"
    expect warden().get("/events?lot_id={lot.id}").text_at("items.1.action") == "move"

    expect warden().get("/lots?room_id={depot.lab}&is_cleared=false").int_at("items.size") == 1
    expect warden().get("/lots?room_id={depot.shed}").int_at("items.size") == 0
    expect warden().get("/lots?is_cleared=true").int_at("items.size") == 0
  })
}

test "a lot needs a real item, a real room and a quantity in range" {
  with_depot(_ => {
    for (body, status) in [
      (`{"item_id":9,"quantity":1,"room_id":1}`, 404),
      (`{"item_id":1,"quantity":1,"room_id":9}`, 404),
      (`{"item_id":1,"quantity":0,"room_id":1}`, 400),
      (`{"item_id":1,"quantity":1.5,"room_id":1}`, 400),
      (`{"item_id":1,"quantity":1000000001,"room_id":1}`, 400),
      (`{"item_id":1,"quantity":1000000000,"room_id":1}`, 201),
    ] {
      expect warden().post("/lots", body).status() == status
    }
  })
}
