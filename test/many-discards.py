#!/usr/bin/env python3
"""A pest in a sack whose 20,000 other parts were thrown out, after 20,000 lots have sailed."""
from service import stocked, timed

# Buckets 1 to 100 are full, and went from the lab to the island on boat 1. Lots 20,001 to 40,001
# are parts of one sack. All but the last were repacked, were aboard boat 2, and were discarded in
# the shed. The tables aren't analyzed, so Postgres has to guess at their sizes.
STOCK = """
insert into container (label, state, room_id, exposure, cause, trail, origin, contact)
  select 'B' || n, 'open', 1, 1, 'unchecked', '{1}', 100 + n, 100 + n from generate_series(1, 100) n;
insert into lot (item_id, quantity, container_id, sailing_id, exposure, cause, trail, origin, contact)
  select 1, 1, 1 + n / 200, 1, 1, 'unchecked', '{1}', 101 + n / 200, 101 + n / 200
  from generate_series(0, 19999) n;
insert into event (id, done_by, action, container_id) select origin, 1, 'found_clear', id from container;
update container set inspection = origin, state = 'sealed';
update lot set inspection = origin, sailing_trail = '{1}';
update container set state = 'sailed', room_id = null, sailing_id = 1, sailing_trail = '{1}';
update sailing set has_departed = true where id = 1;

insert into lot (item_id, quantity, room_id, exposure, cause, trail, sailing_trail, origin, contact, is_discarded)
  select 1, 1, 2, 1, 'unchecked', '{1,2}', '{2}', 300, 50000 + n, true from generate_series(1, 20000) n;
insert into contact_link select origin, contact from lot where is_discarded;
insert into event (id, done_by, action, lot_id, note)
  select id, 1, 'discard', id, 'Weevils' from lot where is_discarded;
insert into lot (item_id, quantity, room_id, exposure, cause, trail, origin, contact)
  values (1, 1, 3, 1, 'unchecked', '{3}', 300, 300);
update event_counter set latest = 70000;
"""

with stocked(STOCK, rooms=["Lab", "Shed", "Barn"], sailing_days=[10, 20]) as service:
    get, post = service.get, service.post

    assert timed(post, "/lots/40001/checks", result="pest")["exposed"] == {"lots": 1, "containers": 0}
    assert [boat["is_suspect"] for boat in get("/sailings")["items"]] == [False, True]

    found = timed(post, "/lots/40000/checks", result="pest", note="🐜" * 1000)
    assert found["exposed"] == {"lots": 20001, "containers": 100}
    assert [boat["is_infested"] for boat in get("/sailings")["items"]] == [False, True]
