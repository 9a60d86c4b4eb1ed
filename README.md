# Clean Stores for the Island

An HTTP service on Postgres that follows supplies through inspection, sealing and storage on their way to pest-free islands, and decides which containers may board the boat.

## Running it
Build it with `stet build`. It needs Postgres 14 or later, and creates its own tables.

    export ADMIN_TOKEN=$(openssl rand -hex 16)
    kit/bin/with-database tmp/main &

That uses a development database, unless `DATABASE_URL` names another. It listens on `HOST` and `PORT`, which default to 127.0.0.1 and 8080, and `HOSTS` lists any names that it answers to. Several copies can share a database.

### Upgrading
Stop every older copy first. Once the database has been upgraded, a build from before merging refuses to start on it.

**An upgrade doesn't trace earlier pests again.** To list the sailed cargo, and hold the boats, that an older build's report left out, report the pest again on the lot or container. That works even on a lot that an older build discarded.

**A database from before holds and carriers starts with nothing suspect and no carriers,** even where a pest was reported in goods before. Infested places stay infested, and exposed goods stay listed. To follow up such a pest, report it again on the lot or container.

**Splits, unpackings and unloadings from before boats and contacts were traced can't be followed.** What shares a container or a boat at that upgrade is traced from then on. A boat on which a pest was already reported starts out infested, and whatever boarded after that report, and is still its unchecked cargo, is listed for reinspection.

## A first bucket
A *lot* is a quantity of one item. It lies loose in a room, or is packed in a *container*.

    api() { curl -s -w '\n' -H "Authorization: Bearer $ADMIN_TOKEN" -X "$1" "127.0.0.1:8080$2" ${3:+--json} ${3:+"$3"}; }
    api POST /rooms '{"name": "Lab", "kind": "clean"}'
    api POST /rooms '{"name": "Shed", "kind": "store"}'
    api POST /items '{"name": "Rice", "kind": "food", "unit": "kg"}'
    api POST /islands '{"name": "Skua Rock"}'
    api POST /sailings '{"island_id": 1, "departs_at": "2027-03-10T08:00:00Z"}'
    api PUT /sailings/1/order/1 '{"quantity": 20, "is_essential": true}'

    api POST /lots '{"item_id": 1, "quantity": 15, "room_id": 1}'
    api POST /lots/1/allocate '{"sailing_id": 1}'
    api POST /containers '{"label": "Blue 7", "room_id": 1}'
    api POST /lots/1/pack '{"container_id": 1}'
    api POST /containers/1/checks '{"result": "clear"}'
    api POST /containers/1/seal
    api POST /containers/1/move '{"room_id": 2}'
    api GET /islands/1/order                          # 15 cleared, 0 awaiting inspection, 5 missing

    api POST /rooms/2/checks '{"result": "pest", "note": "Mouse droppings"}'
    api GET /reinspections                            # Blue 7, a next_sailing_essential
    api POST /containers/1/board '{"sailing_id": 1}'  # 409, not_cleared

## Following up a pest
A *place* is a room or a sailing's boat. One where a pest may be is *suspect*, and *holds* the containers that have it on a trail. It's too late to hold what has sailed, so that's listed for reinspection if a pest in goods makes a room on its trail suspect. Such a pest also makes a boat suspect, if it's traced to something that has been aboard. What a pest is found in is a *carrier*, and infests any room that it's taken to. This goes on from the first bucket.

    api POST /rooms '{"name": "Barn", "kind": "store"}'
    api POST /rooms '{"name": "Lab 2", "kind": "clean"}'
    api POST /rooms/2/checks '{"result": "clear"}'
    api POST /containers/1/move '{"room_id": 1}'
    api POST /containers/1/open
    api POST /containers/1/checks '{"result": "clear"}'
    api POST /containers/1/seal
    api POST /containers/1/move '{"room_id": 3}'      # Blue 7 is cleared again, and waits in the barn

    api POST /rooms/3/sightings '{"note": "Ants by the sacks"}'
    api POST /containers/1/board '{"sailing_id": 1}'  # 409, held, though it's still cleared
    api POST /lots '{"item_id": 1, "quantity": 5, "room_id": 3}'
    api POST /lots/2/move '{"room_id": 4}'
    api POST /lots/2/checks '{"result": "pest"}'      # The sack is a carrier, and Lab 2 is infested
    api GET /places-to-check                          # The barn, which is urgent, and then Lab 2

    api POST /rooms/4/checks '{"result": "clear"}'    # 409, untreated
    api POST /lots/2/treat '{"note": "Frozen for a week"}'
    api POST /rooms/4/checks '{"result": "clear"}'
    api POST /lots/2/checks '{"result": "clear"}'     # The treatment alone didn't clear it
    api POST /rooms/3/checks '{"result": "clear"}'    # This lifts the hold
    api POST /containers/1/board '{"sailing_id": 1}'

## The API
Every route but `/healthz` needs a bearer token. The roles are `packer`, `inspector` and `warden`, and each may do all that those before it may. `ADMIN_TOKEN` is a warden's, that of account 1. To replace it, change the setting and restart.

| Role | Change | Body |
|-|-|-|
| packer | `POST /lots` | `item_id`, `quantity`, `room_id` |
| | `POST /lots/:id/move` | `room_id` |
| | `POST /lots/:id/pack` | `container_id` |
| | `POST /lots/:id/unpack` | |
| | `POST /lots/:id/split` | `quantity` for the new lot |
| | `POST /lots/:id/merge` | `lot_id` of the lot to pour in |
| | `POST /lots/:id/discard` | `note` |
| | `POST /lots/:id/allocate` | `sailing_id`, or null for spare stock |
| | `POST /containers` | `label`, `room_id` |
| | `POST /containers/:id/seal`, `/open` | |
| | `POST /containers/:id/move`, `/unload` | `room_id` |
| | `POST /containers/:id/board` | `sailing_id` |
| | `POST /rooms/:id/sightings`, `/sailings/:id/sightings` | any `note` |
| inspector | `POST /rooms/:id/checks`, `/sailings/:id/checks`, `/lots/:id/checks`, `/containers/:id/checks` | `result` (`clear` or `pest`), and any `note` |
| | `POST /lots/:id/treat`, `/containers/:id/treat` | `note` |
| warden | `POST /accounts` | `name`, `role` |
| | `POST /accounts/:id/token`, which ends the last token | |
| | `POST /rooms` | `name`, `kind` (`clean` or `store`) |
| | `POST /items` | `name`, `kind` (`food` or `gear`), `unit` |
| | `POST /islands` | `name` |
| | `POST /sailings` | `island_id`, `departs_at` |
| | `POST /sailings/:id/reschedule` | `departs_at` |
| | `PUT /sailings/:id/order/:item_id`, or `DELETE` | `quantity`, `is_essential` |
| | `POST /sailings/:id/depart` | |

| `GET` | Shows | Filters |
|-|-|-|
| `/islands/:id/order`, `/sailings/:id/order` | Each item's `requested`, `cleared`, `awaiting_inspection` and `missing`, and any `surplus` beyond them | |
| `/sailings/:id/containers` | Whether each container `may_sail`, or else its `obstacle` | |
| `/reinspections` | The containers and loose lots that pests have exposed, most urgent first, and whether each `is_carrier` | |
| `/places-to-check` | The suspect or infested places, most urgent first, each with its `kind`, `id`, `is_suspect`, `is_infested`, `pest_event` and `is_urgent` | |
| `/lots`, `/lots/:id` | Goods and their clearance | `item_id`, `room_id` (loose there), `sailing_id`, `is_cleared` |
| `/containers`, `/containers/:id` | Containers and their goods | `label`, `room_id`, `state` |
| `/events` | Who did what, in order | `from`, `room_id`, `lot_id`, `container_id`, `sailing_id` |
| `/sailings` | Sailings by time | `has_departed` |
| `/rooms`, `/items`, `/islands`, and for wardens `/accounts` | | |

- A list has up to 100 `items`. Pass its `next` as `after` for more.
- A refused change gets 409, with a `code` from src/rules/refusal.stet.
- A merge takes two loose lots of one item, in one room, that are both spare or for the same sailing. It replies with the lot in the path, which now has both quantities, and the other is gone. Its refusals, in order, are `same_lot`, `lot_packed`, `different_rooms`, `different_items`, `different_sailings` and `lot_too_large`. Its event has the `lot_id` and `quantity` that were poured in, and the lot that's left as `new_lot_id`.
- **A merged lot only keeps its clearance if both lots were cleared.** It has the trails of both, is a carrier if either was, and a pest is traced through the pasts of both.
- A discarded lot still takes a `pest` check, which spares the places that have had a clear check since the discard. Anything else on it gets 404.
- Send an `Idempotency-Key` header to make a change safe to retry.
- Add `?exposure_event=N` to a lot's or a container's check, with the number that its clearance showed when the inspection began. A `clear` is then refused if it has been exposed since. Until something is cleared, being moved, packed or added to counts as a new exposure. If it's already cleared, such a check is journaled, and leaves its trail as it is, so it lifts no hold.
- A room or a sailing shows `is_suspect`, `is_infested`, its `last_clear_check`, and its `pest_event`, which is the number of the latest event that made it suspect or infested, or 0 for none.
- Add `?pest_event=N` to a room's or a sailing's check, with the number that it showed when the check began. A `clear` with any other number gets `pest_since`, and changes nothing. A `pest` is always accepted.
- A `clear` whose query has any name but the one for that kind of check gets 400, and changes nothing. A `pest` ignores other names.
- A treatment's or a discard's `note` can't be empty or blank.
- A clearance's `trail` lists the rooms where finding a pest would expose it, and its `sailing_trail` lists the boats, both in ascending order. It also shows `is_carrier`.

## Limits
- **A bucket that comes back from an island is known only by its label, and only as it's added.** That gets `untreated` while one that sailed with the label is a carrier. Under another label it's just a new bucket, and a pest that's later reported on the old one doesn't reach it.
- **A suspect boat doesn't expose what has since sailed on another boat.** That cargo stays cleared, and a pest report on the suspect boat lists it.
- **Every room needs regular clear checks,** clean rooms too. A pest report covers all that has been through the room since its last one, and over several hundred thousand lots it times out with 503, and isn't recorded. A clear check that's left that long can time out too.
- **Lists can reorder between pages.** Something that becomes more urgent as you read can be on none of them, so read the list again from the top.
- **The journal's order is that of its numbers,** and not of its times, which can be slightly out of order when several people are at work.

## What's proved, and what's tested
### Proved
These hold for every input, of the functions in src/rules that make the decisions.

Boarding and orders:
- A container is let aboard exactly when it's sealed and ashore, it and all its goods were cleared after their latest recorded exposure, the goods are allocated to that sailing, the boat is neither infested nor suspect, and none of the places given as suspect is on its trails. That a sailing which has departed takes no more cargo is only tested.
- No carrier is let aboard. Boarding puts the boat on the sailing trail of the container and all its goods.
- Given whether any of its cargo is uncleared or held, a boat is let go exactly when none is and it's neither infested nor suspect.
- Given the totals of cleared and uncleared stock, an order's three quantities add up to the request, none is negative, and none counts goods that aren't there.

Handling:
- Moving, sealing, opening, packing, unpacking, splitting, boarding and unloading never clear anything. They never forget a pest, a carrier, or a place on a trail, so they lift no hold. They keep the goods' total quantity, their allocation, and how far back a pest in them would count.
- Opening a container outside a clean room, or adding uncleared goods, leaves nothing in it cleared. A cleared container stays cleared if it's opened in a clean room that has no pest, is unloaded into any room that has none, or has cleared goods added.
- If a container and its goods agree on being cleared, on any pest, on being carriers and on their trails, they still agree after it's packed, sealed, opened, moved, boarded, unloaded or treated.
- A merge succeeds exactly for two different loose lots in one room, of one item and allocation, that add up to no more than a billion. The merged lot has both quantities, and keeps its item and allocation. A refused merge leaves it as it was. Removing the poured lot, and which refusal is given, are only tested.
- A merged lot is cleared exactly when both were, and then keeps its own inspection. It's a carrier, or due for reinspection, exactly when either was. Its trails are exactly those of both, so a merge lifts no hold.

Checks and pests:
- A container's clear check, ashore or on the island, changes nothing but clearances. If it's accepted, and is later than their exposures, the container and all its goods are cleared, and share their trails.
- A container or a loose lot that's left uncleared by a move, a packing, a merge or an unloading gets a new exposure number. That a check which names an old number is refused is only tested.
- A pest in a container or a loose lot counts against exactly the room that it's in, the sailing that it's cargo of, and those on its sailing trail. Exactly the other rooms on its trail are named as suspect.
- Given the places on a discarded lot's trails that have had no clear check since, a pest in it counts against exactly those boats, and its own room if that's among them. Exactly the other rooms are named as suspect, and nothing is named as a carrier. Finding those places is only tested.
- Tracing a pest in goods, discarded or not, is asked to start from the last clear check, or else the arrival, of the lot, or of the container and each lot in it. For a merged lot, that it goes back through both parts is only tested.
- What's split from a carrier is a carrier. Packing a carrier makes the container and all its goods carriers, and goods that are packed into a carrier become carriers. No other handling gives a container a carrier.
- A carrier is never cleared, and fails inspection. Treatment succeeds exactly for a loose lot that's a carrier, or a container that is or holds one. Afterward none of it is a carrier, and nothing else has changed, so it's still uncleared, and due for reinspection.

Those proofs stop at the functions. They don't show that a route passes the right rows, room and event number, or saves the answer. Nor do they cover the SQL that links contacts and merges, traces a pest, marks a carrier, makes a place suspect or infested, finds suspect places, held cargo or sailed cargo to list, or departs a sailing.

These are proved of the whole program, or checked by the compiler:
- Each change takes its turn before it reads or writes anything, checks the caller's token again once that turn has come, and is journaled. That taking a turn makes other changes wait, and that a replaced token is refused, are only tested.
- A room's or a boat's clear check only reopens the place if a search there found no carrier, and any `pest_event` that it names is the one that's stored. The search, and keeping that number up to date, are only tested.
- Only the code for checks and treatments calls the functions that clear goods, treat them or reopen a place. That a packer can't use its routes is only tested.

### Checked by Postgres at each commit
- No uncleared container or lot boards or sails.
- Nothing boards an infested boat, no container aboard one is cleared, and it doesn't leave.
- No held container boards or sails, nothing boards a suspect boat, and it doesn't leave.
- A place stays suspect until a later clear check of it is in the journal.
- A carrier is uncleared and exposed to a pest, and its room or boat is infested.
- Nothing uncleared becomes cleared without a later check in the journal.
- A new container is open and uncleared. A new lot is uncleared unless it was split from a cleared one, and a split keeps the old lot's exposure, trails and contacts. What's split from a carrier is one.
- No container is added under the label of a carrier.
- A merged lot is no cleaner than the lot that was poured in. It has that lot's trails and any pest, and is a carrier if that was.
- A container and its goods agree on being cleared, on any pest, on being carriers and on their trails.
- No container is cleared while it's open in a store, or stands in a room with a pest.
- The admin has no stored token.

### Only tested
Long random runs compare the service with a model that replays the whole history. They cover tracing and counting what a pest in a room, on a boat or in goods, even discarded ones, has exposed, which places are suspect or infested, which sailed cargo is listed, what's held, what's a carrier and what its arrival exposes, each sailing trail, the reinspection list and the places to check in their exact order, totaling the stock for each order, allocating, merging, discarding, departure, and checks on the boat and the island.

A search from 128 seeds sends generated requests, and fails if one breaks a rule of the database or gets a 500. `stet test --thorough` runs them all.

Examples also test roles, retries, faults during a pest report, changes that are made at the same time, checks that are recorded late, wrong names in a check's query, blank notes, the refusal of a carrier's label, upgrades, and which sailing an island's order comes from.
