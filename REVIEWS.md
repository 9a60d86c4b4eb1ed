# Reviews

## 2027-01-08, after merging was added (b000a94)
**No bug was found.**

### What was tried
All of this was on the built service, with Postgres.
- 66,000 random requests, including 2,870 merges, beside a model that was newly written from NOTES.md. They agreed on each refusal, clearance, trail, count of what's exposed and order, and on both lists, read in small pages.
- Eight callers who split and merged through two copies, while pests were reported and one copy was killed three times. Each retry used its `Idempotency-Key`. All 20,039 readings of the order had the right total, and each merge was journaled once.
- No token, too low a role, a key that's reused or is another caller's, every change to a lot that has been poured away, odd text, ids and cursors, and dates from year 0 to 9999.
- Both walkthroughs in README.md, and a pest traced through a merge of lots that were split before the upgrade.
- A pest through 3,000 merges took 0.2 s, and one on a sailing with 2,000 containers 0.4 s. A pest or a clear check in a room with 100,000 lots in 10,000 containers took 8 s.

### For the owner to decide
Each of these was seen. None breaks a rule in NOTES.md, but each could hurt a user. The worst come first.
1. **Should cargo that has sailed be listed when a place on its trail turns suspect?** A cleared bucket stands in the shed beside a sack, and sails. The sack is moved to Lab 2, and a pest is found in it. The shed becomes suspect, but a hold does nothing to a bucket that's on the island. It isn't in `/reinspections`, and the shed isn't urgent. If the shed's check is clear, now that the sack has gone, the bucket is never listed. Had the pest been found before the sack was moved, it would have been.
2. **Should a boat need a check when it has had part of an infested sack aboard?** A cleared sack is split, and one half boards beside another bucket. A pest is found in the half ashore, in Lab 2. The first bucket loses its clearance, but once it's unloaded the boat departs with the second, and with no check of either. The boat is never suspect.
3. **Should a clear check have to name its number?** An inspector begins on an unchecked lot. A packer pours in rice from an infested shed. The inspector then records `clear` with no `exposure_event`, and all of it is cleared, and boards. The same happens, with 201 and no warning, if the number is sent under a wrong name, as in `?exposure=8` or `?pest_event=8`. Likewise `?exposure_event=0` on a room's check reopens an infested room. An unknown name in a body gets 400, but one in the query is ignored.
4. **Should pouring uncleared goods into a cleared lot be refused?** This is the open question in NOTES.md. Pouring 1 unchecked kg into 19 cleared kg gets 200, and can't be undone. The order then shows 0 cleared and 20 awaiting inspection. That's safe, but the ticket says that the lot keeps its clearance.
