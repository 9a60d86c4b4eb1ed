# Notes

## Rules that must always hold
1. A container boards only if it's sealed, and it and everything in it were cleared after their latest exposure. The boat doesn't leave with one that has since lost its clearance.
2. Repacking never makes exposed goods clean. Only an inspector's check does.
3. Opening a bucket outside a clean room, or adding unchecked goods, cancels its clearance.
4. When a pest turns up, nothing that was exposed since the room's last clear check is missed, wherever it has gone.
5. The next sailing's essentials come first on the reinspection list.
6. An order's cleared, awaiting and missing quantities add up to what was requested, and no goods are counted twice.
7. Nothing boards, and the boat doesn't leave, while a pest counts against it.
8. When a pest turns up on a boat or in goods, nothing that it exposed is missed, wherever that has gone.
9. Nothing that's held boards or sails. Only an inspector's check lifts a hold.
10. A room, or a boat that hasn't departed, is infested whenever it has a carrier in it.
11. Treatment never makes goods clean.
12. A merge neither makes nor loses goods. Each item's total for each sailing, and as spare stock, is as before.
13. A merge that's refused changes nothing.
14. Throwing goods out never hides what a pest in them exposed.
15. Sailed cargo is listed whenever a pest in goods makes a room on its trail suspect.
16. A boat that a pest has been traced to doesn't leave without a clear check.

## Other rules
- Things count as happening when they're recorded. Nothing can be backdated or undone.
- New goods and new containers are unchecked. Cleared goods lose their clearance in an uncleared container, or loose in a store.
- A clearance doesn't expire.
- A seal doesn't protect a bucket from a pest in its room. It only keeps a clearance in a store where no pest turns up.
- Uncleared goods may be poured into a cleared lot, which then needs a check. A merged lot keeps its clearance if both lots were cleared. Otherwise it's uncleared, with a new exposure, so a check that began before the merge is late. It's listed for reinspection if either was, and has the trails of both, so it's held if either was.
- Mere exposure spreads only within a container or a merged lot, through any number of repackings. It doesn't pass to a room or a boat, or between things that only stand together.
- An inspector may clear what they packed themselves.
- A clear check needn't name its `exposure_event` or `pest_event`, and is then never late.
- A second check of something that's cleared keeps its past, including its rooms, boats and contacts, if it names an `exposure_event`. So that check lifts no hold, and a pest can list it once too often.
- Splitting or unpacking during a check doesn't make it late, since inspectors take goods out as they work.
- A pest in goods counts against the room where it's found, and makes the other rooms on their `trail` suspect. That exposes everything that has sailed with one of those rooms on its `trail`, even if the room was already suspect, but doesn't make its sailing infested.
- Ashore, only a loose lot or an open container can be cleared, and only in a clean room. A container's check covers all that's in it.
- An infested room exposes whatever enters it, and nothing can be cleared there, until its next clear check. That check clears no goods.
- In a room that has never had a clear check, a pest counts from the beginning.
- Each sailing's boat is a place of its own. A thing's `sailing_trail` has the boats that it, or anything it was packed with, has been aboard since both its own last check and that boat's last clear check.
- A pest counts against a sailing when it's reported on that sailing, on a container of its cargo, or on anything with it in its `sailing_trail`. Ashore, it counts against the room too. It exposes all the cargo, aboard or on the island, and everything with that sailing in its `sailing_trail`.
- Until the boat's next clear check, boarding and departure get `boat_infested`, unless another refusal applies. Before departure, the sailing's list of containers gives that obstacle likewise. The clear check clears no goods.
- After departure, a pest can still be reported on a sailing, but its clear check gets `sailing_departed`, whatever `pest_event` it names.
- A pest that's found in a lot or a container counts as having been in it since its own last clear check, or else since it arrived. For a container, the same goes for each lot in it. A lot that was split off has the past of the lot that it came from, and a merged lot has the pasts of both, each back to its own check or arrival.
- So it exposes the other parts of any split in that time, and whatever shared a container with it in that time, and that passes on through later splitting, merging and repacking. What has been cleared since that contact is spared, and the rooms and boats where those things stand don't become infested.
- Each boat on the `sailing_trail` of something that it reaches in that way becomes suspect, unless it has departed or this pest counts against it. That includes the trail of a discarded lot, apart from a boat that has had a clear check since the discard. Such a boat still becomes suspect if another part of the sack is aboard.
- A pest can be reported on a discarded lot, and is traced in the same way. It counts against the room where the lot was discarded and the boats on its sailing trail, and makes the other rooms on its trail suspect, apart from any place that has had a clear check since the discard.
- A discarded lot stays gone, so it's never listed or counted in `exposed`. Its clear check gets 404, as does any check of a lot that was poured into another.
- A place is a room or a sailing's boat. A sighting makes it suspect until its next clear check, even if it's infested too. A departed sailing takes no sightings.
- A container is held while a suspect place is on its `trail` or `sailing_trail`. Boarding gets `held` if the container is held or the boat is suspect, and departure if any cargo is held or the boat is suspect. Before departure, the sailing's list of containers gives that obstacle likewise.
- Neither a sighting nor a hold exposes anything. Held goods stay cleared, count as cleared in orders, and aren't listed for reinspection. Goods can be cleared in a suspect clean room, and are then held by it.
- The lot or container on which a pest is reported becomes a carrier, with all that's in it. What was merely exposed doesn't. What's split or unpacked from a carrier is one too, and if either side of a packing is one, so are the container and all its goods. A merged lot is one if either lot was.
- Moving or unloading a carrier into a room infests the room, even if it was there already. That exposes what's there, and what enters before its next clear check, but not what has already left.
- The clear check of a carrier, or of a place with one in it, gets `untreated`. A discarded lot is in no place.
- Treatment works anywhere, sealed or not. It ends being a carrier, for a loose lot or for a container and all that's in it, and changes nothing else. So it doesn't make a check late.
- Whatever makes a place suspect or infested, even if it was already, sets its `pest_event`.
- Every other refusal comes before `held` and `untreated`. So ashore, a carrier's clear check gets `room_infested` or another, and only on the island `untreated`.
- The places to check are those that are suspect or infested, apart from departed sailings. The next sailing's boat is urgent, and so is a suspect place on either trail of a cleared lot that's among the next sailing's essentials. Urgent places come first, then the lowest `pest_event`, then rooms before boats, then the lowest id.
- A reply's `exposed` counts each thing once, even if it was already listed.
- A lot has to be unpacked before it's moved, split, merged, discarded, treated or checked by itself. A pest in a packed lot is reported on its container.
- A sailing goes to one island, and carries one order. An island's order is that of its next sailing, or in a tie the one that was planned first.
- The next sailing is the earliest that hasn't departed, even if it's overdue. Sailings at the same time are all the next.
- Only goods that are allocated to a sailing count toward its order, or as its essentials. Cleared goods fill the request first.
- After the next sailing's essentials, the reinspection list has what's already on an island, then other allocated goods by sailing time with essentials first, and then spare stock. A container is as urgent as the most urgent goods in it. In a tie, containers come before loose lots, and older ones first.
- A container on the boat has to be unloaded before it's opened or cleared. One that has sailed is cleared by a check on the island, even if its sailing is infested. That empties its trails, but it's still that sailing's cargo.
- Goods that miss the boat go back to spare stock. What's missing isn't carried over to the next order.
- A container that comes back from an island is added as a new one, and may use its old label. That gets `untreated` while any container that sailed with the label is a carrier.
- A change that's still waiting when its token is replaced gets 401.
- Names and labels are compared exactly, so "Blue 7" and "blue 7" are two buckets.
- A quantity is a whole number of its item's unit, up to a billion. A container holds up to 200 lots. A name has up to 100 characters, and a note up to 1,000.
