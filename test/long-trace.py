#!/usr/bin/env python3
"""A pest at the start of a long chain of repackings, and one on a boat with a large cargo."""
from service import stocked, timed

# Lots 1 to 20,000 went through one bucket in turn, which was never checked. Lots 20,001 to 40,000
# fill 100 more buckets.
STOCK = """
insert into container (label, state, room_id, exposure, cause, trail, origin, contact)
  select 'B' || n, 'open', 1, 1, 'unchecked', '{1}', 100 + n, 100 + n from generate_series(1, 100) n;
insert into container (label, state, room_id, exposure, cause, trail, origin, contact)
  values ('Tote', 'open', 1, 1, 'unchecked', '{1}', 50000, 70000);
insert into lot (item_id, quantity, room_id, exposure, cause, trail, origin, contact)
  select 1, 1, 1, 1, 'unchecked', '{1}', 1000 + n, 50000 + n from generate_series(1, 20000) n;
insert into contact_link select origin, contact from lot union all select contact - 1, contact from lot;

insert into lot (item_id, quantity, container_id, sailing_id, exposure, cause, trail)
  select 1, 1, 1 + n / 200, 1, 1, 'unchecked', '{1}' from generate_series(0, 19999) n;
insert into event (id, done_by, action, container_id)
  select origin, 1, 'found_clear', id from container where id <= 100;
update container set inspection = origin, state = 'sealed' where id <= 100;
update lot set inspection = 100 + container_id, origin = 100 + container_id, contact = 100 + container_id
  where container_id is not null;
update container set state = 'aboard', room_id = null, sailing_id = 1, sailing_trail = '{1}' where id < 100;
update lot set sailing_trail = '{1}' where container_id < 100;
update event_counter set latest = 70000;
analyze container, lot, contact_link;
"""

with stocked(STOCK, rooms=["Lab", "Lab 2", "Lab 3"]) as service:
    post = service.post

    for lot, room, lots in [(19991, 2, 10), (1, 3, 20000)]:
        post(f"/lots/{lot}/move", room_id=room)
        found = timed(post, f"/lots/{lot}/checks", result="pest")
        assert found["exposed"] == {"lots": lots, "containers": 1}

    timed(post, "/rooms/1/checks", result="clear")  # Those pests made the lab suspect.
    timed(post, "/containers/100/board", sailing_id=1)
    timed(post, "/containers/100/unload", room_id=1)
    found = timed(post, "/containers/1/checks", result="pest")
    assert found["exposed"] == {"lots": 20000, "containers": 100}
    timed(post, "/containers/1/treat", note="Fumigated")
    timed(post, f"/sailings/1/checks?pest_event={found['event']}", result="clear")
    found = timed(post, "/sailings/1/checks", result="pest")
    assert found["exposed"] == {"lots": 19800, "containers": 99}
