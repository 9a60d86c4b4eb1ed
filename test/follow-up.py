#!/usr/bin/env python3
"""A sighting, and then a carrier, in a store of 40,000 lots, with 5,000 other rooms to check."""
from service import stocked, timed

# Buckets 1 to 100 are full, cleared and in the shed, and as many lots again lie loose there.
STOCK = """
insert into room (name, kind, is_suspect, pest_event)
  select 'Store ' || n, 'store', true, 1 from generate_series(1, 5000) n;
insert into order_line values (1, 1, 20000, true);
insert into container (label, state, room_id, exposure, cause, trail, origin, contact)
  select 'B' || n, 'open', 1, 1, 'unchecked', '{1}', 100 + n, 100 + n from generate_series(1, 100) n;
insert into lot (item_id, quantity, container_id, sailing_id, exposure, cause, trail, origin, contact)
  select 1, 1, 1 + n / 200, 1, 1, 'unchecked', '{1}', 101 + n / 200, 101 + n / 200
  from generate_series(0, 19999) n;
insert into event (id, done_by, action, container_id) select origin, 1, 'found_clear', id from container;
update event_counter set latest = 200;
update container set inspection = origin, state = 'sealed', room_id = 2, trail = '{2}';
update lot set inspection = origin, trail = '{2}';

insert into lot (item_id, quantity, room_id, exposure, cause, trail)
  select 1, 1, 2, 1, 'unchecked', '{2}' from generate_series(1, 20000);
analyze room, container, lot;
"""

with stocked(STOCK, rooms=["Lab", "Shed", "Barn"]) as service:
    get, post = service.get, service.post

    def refusal(path, **fields):
        status, text = service.call("POST", path, fields or None)
        assert status == 409, (path, status, text)
        return text.decode()

    timed(post, "/containers/1/board", sailing_id=1)
    timed(post, "/rooms/2/sightings", note="🐭" * 1000)
    places = timed(get, "/places-to-check")["items"]
    assert [place["id"] for place in places if place["is_urgent"]] == [places[0]["id"]] == [2]
    assert {bucket["obstacle"] for bucket in timed(get, "/sailings/1/containers")["items"]} == {"held"}
    assert '"held"' in timed(refusal, "/sailings/1/depart")

    timed(post, "/containers/1/unload", room_id=3)
    found = timed(post, "/containers/1/checks", result="pest")
    assert found["exposed"] == {"lots": 200, "containers": 1}
    timed(post, "/containers/1/move", room_id=2)
    assert get("/lots?is_cleared=true")["items"] == []
    assert [job["is_carrier"] for job in timed(get, "/reinspections")["items"]] == [True] + [False] * 99
    assert '"untreated"' in timed(refusal, "/rooms/2/checks", result="clear")
    timed(post, "/containers/1/treat", note="🧊" * 1000)
    timed(post, "/rooms/2/checks", result="clear")
