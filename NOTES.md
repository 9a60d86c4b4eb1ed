# Notes

## Open questions about the spec
- **Should splitting or unpacking during a check make that check late?** Here it doesn't, since neither is an exposure. So if a lot is taken out of a bucket while an inspector checks the bucket, the check counts as coming after their contact, and a pest that's later found in the lot spares the bucket. The alternative is to give something uncleared a new `exposure_event` then too.

## Rules that must always hold
1. A container boards only if it's sealed, and it and everything in it were cleared after their latest exposure. The boat doesn't leave with one that has since lost its clearance.
2. Repacking never makes exposed goods clean. Only an inspector's check does.
3. Opening a bucket outside a clean room, or adding unchecked goods, cancels its clearance.
4. When a pest turns up, nothing that was exposed since the room's last clear check is missed, wherever it has gone.
5. The next sailing's essentials come first on the reinspection list.
6. An order's cleared, awaiting and missing quantities add up to what was requested, and no goods are counted twice.
7. Nothing boards, and the boat doesn't leave, while a pest counts against it.
8. When a pest turns up on a boat or in goods, nothing that it exposed is missed, wherever that has gone.

## Other rules
- Things count as happening when they're recorded. Nothing can be backdated or undone.
- New goods and new containers are unchecked. Cleared goods lose their clearance in an uncleared container, or loose in a store.
- A clearance doesn't expire.
- A seal doesn't protect a bucket from a pest in its room. It only keeps a clearance in a store where no pest turns up.
- Mere exposure spreads only within a container, through any number of repackings. It doesn't pass to a room or a boat, or between things that only stand together.
- An inspector may clear what they packed themselves.
- A second check of something that's cleared keeps its past, including its rooms, boats and contacts, if it names an `exposure_event`. So a pest can list it once too often.
- A pest in goods counts against the room where it's found. The inspector decides whether to report the other rooms on their `trail` too.
- Ashore, only a loose lot or an open container can be cleared, and only in a clean room. A container's check covers all that's in it.
- A room with a pest exposes whatever enters it, and nothing can be cleared there, until its next clear check. That check clears no goods.
- In a room that has never had a clear check, a pest counts from the beginning.
- Each sailing's boat is a place of its own. A thing's `sailing_trail` has the boats that it, or anything it was packed with, has been aboard since both its own last check and that boat's last clear check.
- A pest counts against a sailing when it's reported on that sailing, on a container of its cargo, or on anything with it in its `sailing_trail`. Ashore, it counts against the room too. It exposes all the cargo, aboard or on the island, and everything with that sailing in its `sailing_trail`.
- Until the boat's next clear check, boarding and departure get `boat_infested`, unless another refusal applies. Before departure, the sailing's list of containers gives that obstacle likewise. The clear check clears no goods.
- After departure, a pest can still be reported on a sailing, but its clear check gets `sailing_departed`, whatever `pest_event` it names.
- A pest that's found in a lot or a container counts as having been in it since its own last clear check, or else since it arrived. For a container, the same goes for each lot in it. A lot that was split off has the past of the lot that it came from.
- So it exposes the other parts of any split in that time, and whatever shared a container with it in that time, and that passes on through later splitting and repacking. What has been cleared since that contact is spared, and the rooms and boats where those things stand don't become infested.
- A reply's `exposed` counts each thing once, even if it was already listed.
- A lot has to be unpacked before it's moved, split, discarded or checked by itself. A pest in a packed lot is reported on its container.
- A sailing goes to one island, and carries one order. An island's order is that of its next sailing, or in a tie the one that was planned first.
- The next sailing is the earliest that hasn't departed, even if it's overdue. Sailings at the same time are all the next.
- Only goods that are allocated to a sailing count toward its order, or as its essentials. Cleared goods fill the request first.
- After the next sailing's essentials, the reinspection list has what's already on an island, then other allocated goods by sailing time with essentials first, and then spare stock. A container is as urgent as the most urgent goods in it. In a tie, containers come before loose lots, and older ones first.
- A container on the boat has to be unloaded before it's opened or cleared. One that has sailed is cleared by a check on the island, even if its sailing is infested. That empties its trails, but it's still that sailing's cargo.
- Goods that miss the boat go back to spare stock. What's missing isn't carried over to the next order.
- A container that comes back from an island is added as a new one, and may use its old label.
- A change that's still waiting when its token is replaced gets 401.
- Names and labels are compared exactly, so "Blue 7" and "blue 7" are two buckets.
- A quantity is a whole number of its item's unit, up to a billion. A container holds up to 200 lots. A name has up to 100 characters, and a note up to 1,000.
