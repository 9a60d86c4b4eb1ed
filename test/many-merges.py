#!/usr/bin/env python3
"""A pest in a sack that 20,000 lots were poured into, each of which left a part on the shelf."""
from service import stocked, timed

# Lot n is what's left of the delivery at event n. The rest of that went into lot 20,001 at event
# 50,000 + n.
STOCK = """
insert into lot (item_id, quantity, room_id, exposure, cause, trail, origin, contact)
  select 1, 1, 1, n, 'unchecked', '{1}', n, n from generate_series(1, 20000) n;
insert into lot (item_id, quantity, room_id, exposure, cause, trail, origin, contact)
  values (1, 999999999, 1, 70000, 'unchecked', '{1}', 70000, 70000);
insert into contact_link
  select earlier, 50000 + n from generate_series(1, 20000) n, unnest(array[n, 49999 + n]) earlier;
insert into origin_link select * from contact_link;
update event_counter set latest = 70000;
analyze lot, contact_link, origin_link;
"""

with stocked(STOCK, rooms=["Lab", "Lab 2", "Lab 3"], sailing_days=[]) as service:
    post = service.post

    assert timed(post, "/lots/20000/merge", lot_id=20001)["quantity"] == 1_000_000_000

    for lot, room, lots in [(1, 2, 2), (20000, 3, 20000)]:
        post(f"/lots/{lot}/move", room_id=room)
        found = timed(post, f"/lots/{lot}/checks", result="pest")
        assert found["exposed"] == {"lots": lots, "containers": 0}
