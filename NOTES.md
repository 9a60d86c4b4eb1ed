# Notes

## Open questions about the spec
- **Does a seal protect a bucket from a pest in its room?** Here it doesn't, since mice gnaw, and ants and seeds ride on the outside. The bucket and its goods are inspected again. A seal only keeps a clearance in a store where no pest turns up.
- **Does exposure spread?** Here it passes between things that share a container, through any number of repackings. It doesn't pass to a room, or between things that only stand in the same room or on the same boat.
- **Where did a pest come from, if an inspection finds it?** Here it counts against the room of the inspection. The inspector is shown the other rooms that the goods passed through, and decides whether to report those too.

## Rules that must always hold
1. A container boards only if it's sealed, and it and everything in it were cleared after their latest exposure. The boat doesn't leave with one that has since lost its clearance.
2. Repacking never makes exposed goods clean. Only an inspector's check does.
3. Opening a bucket outside a clean room, or adding unchecked goods, cancels its clearance.
4. When a pest turns up, nothing that was exposed since the room's last clear check is missed, wherever it has gone.
5. The next sailing's essentials come first on the reinspection list.
6. An order's cleared, awaiting and missing quantities add up to what was requested, and no goods are counted twice.
