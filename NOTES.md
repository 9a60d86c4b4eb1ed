# Notes
README.md explains the terms.

## Rules that must always hold
1. A container boards only if it's sealed, and it and everything in it were cleared after their latest exposure. The boat doesn't leave with one that has since lost its clearance.
2. Nothing that's held boards or sails. Once a pest counts against a boat, or is traced to it, nothing boards and the boat doesn't leave without a clear check.
3. Only an inspector's check makes exposed goods clean, or lifts a hold. Repacking and treatment never do.
4. Opening a bucket outside a clean room, or adding unchecked goods, cancels its clearance.
5. When a pest turns up in a room, on a boat or in goods, nothing that it exposed is missed, wherever that has gone, and even if the goods were thrown out. In a room, that goes back to its last clear check. Sailed cargo is listed whenever a pest in goods makes a room on its trail suspect.
6. A room, or a boat that hasn't departed, is infested whenever it has a carrier in it.
7. The next sailing's essentials come first on the reinspection list.
8. An order's cleared, awaiting and missing quantities add up to what was requested, and no goods are counted twice.
9. A merge keeps each item's total for each sailing, and as spare stock. One that's refused changes nothing.

## Other rules
### Handling
- Things count as happening when they're recorded. Nothing can be backdated or undone.
- New goods and new containers are unchecked. A clearance doesn't expire, but cleared goods lose it in an uncleared container, or loose in a store.
- A seal keeps a clearance in a store, but doesn't protect a bucket from a pest in its room.
- Mere exposure spreads only within a container or a merged lot, through any number of repackings. It doesn't pass to a place, or between things that only stand together.
- A lot has to be unpacked before it's moved, split, merged, discarded, treated or checked by itself. A pest in a packed lot is reported on its container.
- A merge's refusals, in order, are `same_lot`, `lot_packed`, `different_rooms`, `different_items`, `different_sailings` and `lot_too_large`. Its event has the `lot_id` and `quantity` that were poured in, and the lot that's left as `new_lot_id`.
- Names and labels are compared exactly, so "Blue 7" and "blue 7" are two buckets. The label of one that has sailed may be used again.
- A change that's still waiting when its token is replaced gets 401.

### Checks
- Ashore, only a loose lot or an open container can be cleared, and only in a clean room that isn't infested. A container's check covers all that's in it. An inspector may clear what they packed themselves.
- A container on the boat has to be unloaded before it's opened or cleared. One that has sailed is cleared by a check on the island, even if its sailing is infested. That empties its trail, but it's still that sailing's cargo.
- A place's clear check clears no goods.
- Until something is cleared, each move, packing or merge is a new exposure, and so makes a check that began earlier late. Splitting, unpacking and treatment don't.
- If a second check of something that's cleared names an `exposure_event`, it's journaled, but the thing keeps its trail and its contacts. So that check lifts no hold, and a pest can list it once too often.
- A departed sailing still takes a pest report. A sighting on it gets `sailing_departed`, as does a clear check, whatever `pest_event` that names.

### Pests
- An infested room exposes whatever enters it. In a room that has never had a clear check, a pest counts from the beginning.
- A pest counts against a sailing when it's reported on that sailing, on its cargo, or on anything with the boat on its trail. It exposes all the cargo, aboard or on the island, and everything with the boat on its trail.
- A pest in goods counts against the room where it's found, and makes the other rooms on their trail suspect. That exposes all that has sailed with one of those rooms on its trail, even if the room was already suspect, but doesn't make its sailing infested.
- A pest in goods counts as having been in them since their own last clear check, or else since they arrived. For a container, the same goes for each lot in it. A lot that was split off has the past of the lot that it came from, and a merged lot has the pasts of both.
- So it exposes the other parts of any split in that time, and whatever shared a container with the goods, and that passes on through later splitting, merging and repacking. What has been cleared since that contact is spared, and the places where those things stand don't become infested.
- Each boat on the trail of something that it reaches in that way, even a discarded lot, becomes suspect, unless it has departed or this pest counts against it.
- A pest in a discarded lot is traced in the same way, as if found where the lot was discarded. The lot is in no place, and is never listed or counted in `exposed`.
- A place drops off a discarded lot's trail once it has had a clear check since the discard, and that goes for the room where it was discarded too. Such a boat still becomes suspect if another part of the sack is aboard.
- A reply's `exposed` counts each thing once, even if it was already listed.

### Holds and carriers
- A sighting makes a place suspect, even if it's infested too. Neither a sighting nor a hold exposes anything, so held goods stay cleared, count as cleared in orders, and aren't listed for reinspection. Goods can be cleared in a suspect clean room, and are then held by it.
- If no other refusal applies, boarding and departure get `boat_infested` for an infested boat, or else `held` if the boat is suspect or the cargo is held. Until departure, the sailing's list of containers gives the same obstacles.
- All that's in a carrier is one too, and so is what's split or unpacked from it. If either side of a packing is one, so are the container and all its goods. What was merely exposed isn't.
- Moving or unloading a carrier into a room infests the room, even if it was there already. That exposes what's there, but not what has already left.
- If no other refusal applies, the clear check of a carrier, or of a place with one in it, gets `untreated`. So ashore, a carrier's own check gets `room_infested` or another.
- Treatment works anywhere, on a loose lot or on a container and all that's in it, sealed or not.

### Orders and lists
- The next sailing is the earliest that hasn't departed, even if it's overdue. Sailings at the same time are all the next. An island's order is that of its own next sailing, or in a tie the one that was planned first.
- Only goods that are allocated to a sailing count toward its order. Cleared goods fill the request first.
- Goods that miss the boat go back to spare stock. What's missing isn't carried over to the next order.
- Within a priority, the reinspection list goes by sailing time, with essentials first. In a tie, containers come before loose lots, and older ones first.
- The places to check leave out departed sailings. The next sailing's boat is urgent, and so is a suspect place on the trail of a cleared lot that's among the next sailing's essentials. Urgent places come first, then the lowest `pest_event`, then rooms before boats, then the lowest id.
