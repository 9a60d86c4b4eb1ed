# Clean Stores for the Island

Seabird wardens have to keep mice, ants and seeds out of all that they take to an island. This HTTP service follows their supplies through inspection, sealing and storage, and decides which containers may board the boat. When a pest turns up, it lists what has to be inspected again.

It uses a few terms:
- A **lot** is a quantity of one item. It lies loose in a room, or is packed in a **container**, such as a bucket.
- A **sailing** is one trip to an island, with an order to fill. A **place** is a room or a sailing's boat.
- A lot or a container is **cleared** when an inspector's check finds nothing. It stays so until it's **exposed**, as it is by a pest, by unchecked goods, or by being opened in a store.
- A thing's **trail** is the places where finding a pest would expose it. Those are the places that it, or anything it was packed with, has been in since both its own last check and that place's last clear check.
- A place is **infested** when a pest counts against it, and **suspect** when one may be there. Both last until its next clear check. A suspect place **holds** each container that has it on its trail, so that it can't board or sail.
- A **carrier** is a lot or a container that a pest was found in. It infests any room that it's taken to, until it's treated.

## Running it
The service needs Postgres 14 or later, and creates its own tables. These commands build it, start it and wait until it's ready.

    stet build
    export ADMIN_TOKEN=$(openssl rand -hex 16)
    kit/bin/with-database tmp/main &
    until curl -sf -o /dev/null 127.0.0.1:8080/healthz; do sleep 1; done

That uses a development database, unless `DATABASE_URL` names another. The service listens on `HOST` and `PORT`, which default to 127.0.0.1 and 8080, and `HOSTS` lists any names that it answers to. Several copies can share a database.

### From arrival to the boat
The examples run in order, in the same shell, and start from an empty database. First a warden sets up the stores, and orders 20 kg of rice.

    api() { curl -s -w '\n' -H "Authorization: Bearer ${TOKEN:-$ADMIN_TOKEN}" -X "$1" "127.0.0.1:8080$2" ${3:+--json} ${3:+"$3"}; }
    api POST /rooms '{"name": "Lab", "kind": "clean"}'
    api POST /rooms '{"name": "Shed", "kind": "store"}'
    api POST /items '{"name": "Rice", "kind": "food", "unit": "kg"}'
    api POST /islands '{"name": "Skua Rock"}'
    api POST /sailings '{"island_id": 1, "departs_at": "2027-03-10T08:00:00Z"}'
    api PUT /sailings/1/order/1 '{"quantity": 20, "is_essential": true}'

Then 15 kg arrives. It's packed, checked and sealed in the lab, waits in the shed, and boards.

    api POST /lots '{"item_id": 1, "quantity": 15, "room_id": 1}'
    api POST /lots/1/allocate '{"sailing_id": 1}'
    api POST /containers '{"label": "Blue 7", "room_id": 1}'
    api POST /lots/1/pack '{"container_id": 1}'
    api POST /containers/1/checks '{"result": "clear"}'
    api POST /containers/1/seal
    api POST /containers/1/move '{"room_id": 2}'
    api GET /islands/1/order                          # 15 kg is cleared, and 5 kg is missing.
    api POST /containers/1/board '{"sailing_id": 1}'  # Blue 7 is aboard.

The shed is still on the bucket's trail, so a sighting there holds it, and a pest there exposes it.

    api POST /rooms/2/sightings '{"note": "Something rustled"}'
    api POST /sailings/1/depart                       # This gets 409, held.
    api GET /places-to-check                          # The shed is urgent.
    api POST /rooms/2/checks '{"result": "pest", "note": "Mouse droppings"}'
    api GET /reinspections                            # Blue 7 is a next_sailing_essential.

The bucket goes back to the lab for another check, and then it can sail.

    api POST /containers/1/unload '{"room_id": 1}'
    api POST /containers/1/open
    api POST /containers/1/checks '{"result": "clear"}'
    api POST /containers/1/seal
    api POST /containers/1/board '{"sailing_id": 1}'
    api POST /sailings/1/depart                       # The boat has departed.

## Giving a packer a token
Every route but `/healthz` needs a bearer token. The roles are `packer`, `inspector` and `warden`, and each may do all that those before it may. `ADMIN_TOKEN` is the token of account 1, which is a warden's. To replace it, change the setting and restart.

A new account has no token until a warden asks for one. The token is shown only once, and asking again ends the last one.

    api POST /accounts '{"name": "Pat", "role": "packer"}'  # The reply is {"id":2}.
    PAT=$(api POST /accounts/2/token | cut -d '"' -f 4)     # The reply is {"token":"…"}.
    TOKEN=$PAT api GET /rooms                               # Pat sees both rooms.

## The API
| Role | Change | Body |
|-|-|-|
| packer | `POST /lots` | `item_id`, `quantity`, `room_id` |
| | `POST /lots/:id/move` | `room_id` |
| | `POST /lots/:id/pack` | `container_id` |
| | `POST /lots/:id/unpack` | |
| | `POST /lots/:id/split` | `quantity` for the new lot |
| | `POST /lots/:id/merge` | `lot_id` of the lot to pour in |
| | `POST /lots/:id/discard` | `note` |
| | `POST /lots/:id/allocate` | `sailing_id`, or null for spare stock |
| | `POST /containers` | `label`, `room_id` |
| | `POST /containers/:id/seal`, `/open` | |
| | `POST /containers/:id/move`, `/unload` | `room_id` |
| | `POST /containers/:id/board` | `sailing_id` |
| | `POST /rooms/:id/sightings`, `/sailings/:id/sightings` | any `note` |
| inspector | `POST /rooms/:id/checks`, `/sailings/:id/checks`, `/lots/:id/checks`, `/containers/:id/checks` | `result` (`clear` or `pest`), and any `note` |
| | `POST /lots/:id/treat`, `/containers/:id/treat` | `note` |
| warden | `POST /accounts` | `name`, `role` |
| | `POST /accounts/:id/token` | |
| | `POST /rooms` | `name`, `kind` (`clean` or `store`) |
| | `POST /items` | `name`, `kind` (`food` or `gear`), `unit` |
| | `POST /islands` | `name` |
| | `POST /sailings` | `island_id`, `departs_at` |
| | `POST /sailings/:id/reschedule` | `departs_at` |
| | `PUT /sailings/:id/order/:item_id`, or `DELETE` | `quantity`, `is_essential` |
| | `POST /sailings/:id/depart` | |

| `GET` | Shows | Filters |
|-|-|-|
| `/islands/:id/order`, `/sailings/:id/order` | Each item's `requested`, `cleared`, `awaiting_inspection` and `missing`, and any `surplus` beyond them | |
| `/sailings/:id/containers` | Whether each container `may_sail`, or else its `obstacle` | |
| `/reinspections` | The containers and loose lots that pests have exposed, most urgent first, and whether each `is_carrier` | |
| `/places-to-check` | The suspect or infested places, most urgent first, each with its `kind`, `id`, `is_suspect`, `is_infested`, `pest_event` and `is_urgent` | |
| `/lots`, `/lots/:id` | Goods and their clearance | `item_id`, `room_id` (loose there), `sailing_id`, `is_cleared` |
| `/containers`, `/containers/:id` | Containers and their goods | `label`, `room_id`, `state` |
| `/events` | Who did what, in order | `from`, `room_id`, `lot_id`, `container_id`, `sailing_id` |
| `/sailings` | Sailings by time | `has_departed` |
| `/rooms`, `/items`, `/islands`, and for wardens `/accounts` | | |

A list has up to 100 `items`, and you get more by passing its `next` as `after`. A refused change gets 409, with a `code` from src/rules/refusal.stet. An `Idempotency-Key` header makes a change safe to retry. [NOTES.md](NOTES.md) has the finer rules.

A lot or a container shows its `clearance`, in which `trail` has the rooms on its trail and `sailing_trail` has the boats, both in ascending order. A room or a sailing shows `is_suspect`, `is_infested`, its `last_clear_check` and its `pest_event`. That's the number of the latest event that made it suspect or infested, even if it was already, or 0 for none.

### The reinspection list
Each entry has one of four priorities, and they come in this order. A container is as urgent as the most urgent goods in it.
1. `next_sailing_essential` is for goods that are allocated to the next sailing, and are essential to its order.
2. `on_island` is for what has already sailed.
3. `allocated` is for anything else that's meant for a sailing.
4. `spare` is for the rest.

### Checks that are recorded late
A check may name the number that was shown when it began, so that it can't clear what happened since. A `pest` is never late, and nor is a `clear` that names no number.
- For a lot or a container, add `?exposure_event=N`, from its clearance. A `clear` with any other number gets `exposed_since`.
- For a room or a sailing, add `?pest_event=N`. A `clear` with any other number gets `pest_since`.
- A `clear` whose query has any other name gets 400. A `pest` ignores other names.

### Merging and discarding
A merge takes two loose lots of one item, in one room, that are both spare or both for the same sailing. The lot in the path gets both quantities and is the reply, and the other is gone. The merged lot is only cleared if both were. It has the trails of both, and is a carrier, or due for reinspection, if either was.

A discarded lot still takes a `pest` check. Anything else on it gets 404, as does anything on a lot that was poured into another.

### Limits
- **A quantity is a whole number from 1 to a billion,** and a container holds up to 200 lots. A name has up to 100 characters, and a note up to 1,000. A treatment's or a discard's note can't be blank.
- **A suspect boat doesn't expose what has since sailed on another boat.** That cargo stays cleared, and a pest report on the suspect boat lists it.
- **A bucket that comes back from an island is added as a new one, and is known only by its label.** Adding it gets `untreated` while one that sailed with the label is a carrier. Under another label it's just a new bucket, and a pest that's later reported on the old one doesn't reach it.
- **Every room needs regular clear checks,** clean rooms too. A pest report covers all that has been through the room since its last one. Over several hundred thousand lots it times out with 503, and isn't recorded, and a clear check can time out too.
- **A pest report in a sack can time out in the same way** if some 20,000 parts of it were repacked, and those are most of the packings on record.
- **Lists can reorder between pages.** Something that becomes more urgent as you read can be on none of them, so read the list again from the top.
- **The journal's order is that of its numbers.** Its times can be slightly out of order when several people are at work.

### Upgrading
Stop every older copy first. A build from before merging refuses to start on an upgraded database.

An upgrade doesn't trace earlier pests again, so an older build's report may have left out sailed cargo or a boat. A database from before holds and carriers also starts with nothing suspect and no carriers, though infested places stay infested and exposed goods stay listed. To follow up an earlier pest, report it again on the lot or container, even if that lot was discarded.

Splits, unpackings and unloadings from before boats and contacts were traced can't be followed, but what shares a container or a boat at that upgrade is traced from then on. A boat on which a pest was already reported starts out infested, and its unchecked cargo that boarded after the report is listed for reinspection.

## What's proved, and what's tested
**These are proved of the functions in src/rules,** for every input that they're given:
- A container is let aboard exactly when it's sealed, it and its goods were cleared after their latest exposure, the goods are for that sailing, the boat is neither infested nor suspect, and none of the places given as suspect is on its trail. No carrier is let aboard.
- Given whether any cargo is uncleared or held, a boat is let go exactly when none is, and it's neither infested nor suspect.
- Given the totals in stock, an order's three quantities add up to the request, and none counts goods that aren't there.
- Moving, sealing, opening, packing, unpacking, splitting, merging, boarding and unloading never clear anything, lift a hold, or forget a pest or a carrier. They keep the goods' total quantity, provided that a poured lot is removed.
- Opening a container outside a clean room, or adding uncleared goods, leaves nothing in it cleared.
- A carrier fails inspection. Treatment ends being a carrier, and changes nothing else.
- A pest in goods that are in stock counts against exactly the room that they're in, any sailing that they're cargo of, and the boats on their trail. Exactly the other rooms on the trail are named as suspect.

Those proofs don't show that a route passes the right rows or saves the answer, and they cover no SQL.

**These are proved of the whole program,** or checked by the compiler:
- Each change takes its turn before it reads or writes, then checks the caller's token again, and is journaled.
- A clear check only reopens a place if a search there found no carrier, and any `pest_event` that it names is the stored one.
- Only the code for checks and treatments calls the functions that clear goods, treat them or reopen a place.

**Postgres checks some rules again at each commit.** For example, nothing uncleared or held boards or sails, and nothing becomes cleared without a later check in the journal. src/database.stet has them all.

**The rest is only tested.** That includes tracing a pest, marking places, finding carriers and held cargo, ordering both lists, totaling the stock, removing a poured lot, and refusing a sailing that has departed. Random runs compare the service with a model that replays the whole history, and a search sends generated requests to find a broken database rule or a 500. Examples cover roles, retries, faults, changes made at the same time, late checks and upgrades. To run it all, use `stet prove --thorough` and `stet test --thorough --scripts`.
