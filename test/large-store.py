#!/usr/bin/env python3
"""A pest in a large store: a page of full containers, and as many lots again lying loose."""
from service import stocked, timed

STOCK = """
insert into item (name, kind, unit) select 'Item ' || n, 'food', 'g' from generate_series(1, 2000) n;
insert into order_line select 1, id, 1000000000, id = 2000 from item;
insert into container (label, state, room_id, exposure, cause, trail)
  select 'B' || n, 'open', 1, 1, 'unchecked', '{1}' from generate_series(1, 100) n;
insert into lot (item_id, quantity, container_id, sailing_id, exposure, cause, trail)
  select 1 + n / 10, 1000000000, 1 + n / 200, 1, 1, 'unchecked', '{1}'
  from generate_series(0, 19999) n;

-- The database clears nothing without a check in the journal.
insert into event (id, done_by, action, container_id) select 100 + id, 1, 'found_clear', id from container;
update event_counter set latest = 200;
update container set inspection = 100 + id, state = 'sealed', room_id = 2, trail = '{1,2}';
update lot set inspection = 100 + container_id, trail = '{1,2}';

insert into lot (item_id, quantity, room_id, exposure, cause, trail)
  select 1, 1, 2, 1, 'unchecked', '{2}' from generate_series(1, 20000);
analyze item, order_line, container, lot;
"""

with stocked(STOCK, rooms=["Lab", "Shed"], items=[]) as service:
    get, post = service.get, service.post

    assert sum(len(bucket["lots"]) for bucket in timed(get, "/containers")["items"]) == 20000
    assert all(bucket["may_sail"] for bucket in timed(get, "/sailings/1/containers")["items"])
    found = timed(post, "/rooms/2/checks", result="pest", note="🐭" * 1000)
    assert found["exposed"] == {"lots": 40000, "containers": 100}
    assert timed(get, "/reinspections")["items"][0]["name"] == "B100"

    timed(post, "/containers/100/move", room_id=1)
    timed(post, "/containers/100/open")
    timed(post, "/lots/20000/unpack")
    timed(post, "/lots/20000/pack", container_id=100)
    timed(post, "/containers/100/checks", result="clear")
    timed(post, "/containers/100/seal")
    timed(post, "/containers/100/board", sailing_id=1)
    timed(post, "/rooms/1/checks", result="clear")
    lines = timed(get, "/islands/1/order")["lines"]
    assert [line["cleared"] for line in lines] == [0] * 1980 + [1000000000] * 20
    timed(post, "/sailings/1/depart")
