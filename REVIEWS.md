# Reviews
The owner has answered questions 1 to 9 below. NOTES.md has the rules that came of them, and README.md the limits that stay.

## 2027-01-08, after merging was added (b000a94)
**No bug was found.**

### What was tried
All of this was on the built service, with Postgres.
- 66,000 random requests, including 2,870 merges, beside a model that was newly written from NOTES.md. They agreed on each refusal, clearance, trail, count of what's exposed and order, and on both lists, read in small pages.
- Eight callers who split and merged through two copies, while pests were reported and one copy was killed three times. Each retry used its `Idempotency-Key`. All 20,039 readings of the order had the right total, and each merge was journaled once.
- No token, too low a role, a key that's reused or is another caller's, every change to a lot that has been poured away, odd text, ids and cursors, and dates from year 0 to 9999.
- Both walkthroughs in README.md, and a pest traced through a merge of lots that were split before the upgrade.
- A pest through 3,000 merges took 0.2 s, and one on a sailing with 2,000 containers 0.4 s. A pest or a clear check in a room with 100,000 lots in 10,000 containers took 8 s.

### For the owner to decide
Each of these was seen. None breaks a rule in NOTES.md, but each could hurt a user. The worst come first.
1. **Should cargo that has sailed be listed when a place on its trail turns suspect?** A cleared bucket stands in the shed beside a sack, and sails. The sack is moved to Lab 2, and a pest is found in it. The shed becomes suspect, but a hold does nothing to a bucket that's on the island. It isn't in `/reinspections`, and the shed isn't urgent. If the shed's check is clear, now that the sack has gone, the bucket is never listed. Had the pest been found before the sack was moved, it would have been.
2. **Should a boat need a check when it has had part of an infested sack aboard?** A cleared sack is split, and one half boards beside another bucket. A pest is found in the half ashore, in Lab 2. The first bucket loses its clearance, but once it's unloaded the boat departs with the second, and with no check of either. The boat is never suspect.
3. **Should a clear check have to name its number?** An inspector begins on an unchecked lot. A packer pours in rice from an infested shed. The inspector then records `clear` with no `exposure_event`, and all of it is cleared, and boards. The same happens, with 201 and no warning, if the number is sent under a wrong name, as in `?exposure=8` or `?pest_event=8`. Likewise `?exposure_event=0` on a room's check reopens an infested room. An unknown name in a body gets 400, but one in the query is ignored.
4. **Should pouring uncleared goods into a cleared lot be refused?** This is the open question in NOTES.md. Pouring 1 unchecked kg into 19 cleared kg gets 200, and can't be undone. The order then shows 0 cleared and 20 awaiting inspection. That's safe, but the ticket says that the lot keeps its clearance.

## 2027-01-09, a second look at the same code (893a6ec)
**No bug was found** at a size that a warden's store is likely to reach. Item 7 below is a failure at a much larger one.

### What was tried
This looked where the review above didn't. All of it was on the built service, with Postgres.
- Six packers boarding buckets among pests and sightings, while the connection to Postgres was cut 1,545 times. With retries under their keys, each of 4,345 changes was journaled once, and none of 553 boardings was exposed or held. 161,000 readings through a second copy never showed a container and its goods disagreeing.
- One key sent to two copies at once, 40 callers who stall in the middle of a body, a dump and restore, and a copy that's frozen while busy, which held up the other's changes for up to 9 s.
- Twelve databases that were used at random under the first release (76033f8), upgraded by two copies at once, and used again. No goods, room trail, reinspection or retry key was lost, and nothing became cleared.
- 35 sailings of 100 buckets and 1,000 lots, all made through the API, with no slowing. Longer histories, and lopsided stores with stale or no table statistics, were filled in by SQL. A page of 20,000 lots took 0.3 s.
- Repeated JSON fields, empty or repeated check numbers, time zones, and labels such as `null` and `A+B`.

### For the owner to decide
Each of these was seen, and the worst come first. The four above are still open.

5. **Should a bucket that comes back from an island still be a carrier?** X sails, and a pest is reported on it there. Untreated, it's brought back to the shed and added under its old label, as NOTES.md says to. It gets 201, and is merely unchecked. The shed isn't infested, a cleared bucket beside it boards, and the new X passes a clear check with no treatment. `/reinspections` still shows X as a carrier on the island. Until someone reports the pest again, nothing ashore is protected.
6. **Should a pest be reportable in goods that have been thrown out?** A cleared sack is split, and one half is sealed in a cleared bucket in Lab. A packer takes the other half to the shed and discards it, with the note "weevils". The inspector's report on that lot gets 404, and one on the shed exposes nothing. The bucket boards and sails. Had the inspector come before the packer, it would have been listed. Packers can discard, but can't report a pest in goods, so this order is a natural one.
7. **Is there a limit to how long a room may go without a clear check?** Cargo that has sailed keeps its rooms on its trail, so a room's check takes about 9 s for each 100,000 lots that have passed through since its last clear one, and every other change waits. With 300,000, a pest report took 28 s. With 400,000, which is eight years of 1,000 lots a week, it ran out of time, got 503, and recorded nothing. A bucket in that room then boarded and sailed. With 500,000, the clear check that would shorten the trails got 503 too, so a sighting's hold on the room couldn't be lifted. Regular clear checks of every room, clean ones too, avoid this, but README.md doesn't say so.
8. **Should the reinspection list say that it has changed between pages?** After the first page was read, a lot further down became one of the next sailing's essentials. It moved to the top, so the reader saw it on no page.
9. **Should the journal's times follow its order?** With three packers at work, 14,255 of 124,378 events had an `at` earlier than the event before, by up to 64 ms. The numbers are in the right order, and the rules go by those, but a journal that's sorted by time can mislead.
