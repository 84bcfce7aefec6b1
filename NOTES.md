# Notes

## Open questions
None.

## Rules that must always hold
1. I'm told to band a living chick on every day that its band may fit.
2. Every egg is accounted for as incubating, failed or hatched.
3. Every band identifies one bird.
4. A pair above my relatedness limit is never recommended.
5. A bird that's still nesting or resting is never recommended.
6. Unknown ancestry is always shown as unknown, and never as unrelated.
7. Nothing that I've recorded is lost, even if the power fails or two commands run at once.
8. Unless I give a hatching's days myself, the diary treats the chick as found.
9. No bird, update, nest or `gone` that I enter adds a clash of dates, in whatever order I enter them.
10. Every diary that opened before still opens, with all of its records, and the same eggs hatched, lost and banded.
11. After a visit, the nest has just the eggs and chicks that I counted, and no egg fails unless I said so.
12. If I visit when told, and eggs keep to their species' timing, each recorded egg's chick has a day when its band surely fits, unless bands fit at only one age. That day is promised only while the pair's earliest possible day stays as it was when the deadline was given.
13. A rebanded bird keeps its whole history: its family, its nests, its rest, and what the diary has learned of its pairs' timing.
14. However I mix `egg` and `visit`, a visit's new eggs keep every possible laying day.
15. An undone entry leaves no trace in a found chick's days. The one exception is a find that an earlier version left not due, which keeps its saved days.

## Other rules
- Bands ignore case, and a space is the same as a hyphen. They're ASCII, unique across species, and never reused. Species' names are compared in the same way.
- A band that was replaced is never reused either, even for the same bird. So `reband` refuses a new band that any bird wears or has worn. Undoing a `reband` frees its new band.
- A rebanded bird keeps its place in every list, and among pairs that tie.
- A record is refused if it's in the future or contradicts its nest's other records, and never for being earlier or later than expected.
- A `sitting` that's after several chicks' hatchings names the earliest. Banded and dead chicks count.
- Incubation counts from the later of an egg's laying and the hen's sitting. If no sitting is recorded, it may have started on any day up to the last egg.
- A pair's own timing replaces its species' as the likely window once three of its eggs have incubations known to within a day, as they are if the sitting is recorded and `unhatched` is entered the day before a find. After one egg hatches, its nestmates are expected to take as long, give or take a day. If it kept to its species' timing, they're held to that too, or to the pair's if it kept to both.
- In learning a timing, a find isn't taken to be quicker than both its species and the quickest that any of its pair's eggs has surely been.
- Learning never delays a check: eggs are watched from the earliest day that the species or the pair allows. For that, a hatching whose day isn't known counts as on its latest.
- A find assumes that the chick was no quicker than its species or pair has shown, and rule 1 goes by that. If it looks older, the keeper enters its days by hand.
- A find dates a hatching from the later of the egg's earliest possible day and when it was last seen whole. If the egg wasn't due yet, the keeper has to give the days. The days widen if that sighting is undone, the species' incubation is shortened, or any of the pair's eggs turns out to have hatched early, even this one.
- A bird in the family tree keeps the hatch days that it had when it was banded, unless `update` changes them or an earlier entry is undone.
- A hatching that the log shows as "hatched on" keeps those days from when its egg was last recorded whole, even if an earlier version saved it for a plain `hatch` or a `--found`. An egg counts as whole on its first laying day, so the receipt also warns of days before that.
- A chick hatches at age 0. One that dies still counts as a hatched egg.
- An `egg`, a hatching or an egg's loss can't be undone ahead of a later `unhatched` in its nest, whatever their dates. Nor can a hatching ahead of its chick's loss.
- A visit's new eggs take the lowest free numbers. If an earlier version saved the visit, they're also dated no earlier than the newest egg's first laying day, even if that egg has hatched or failed.
- A visit's extra chicks are found one at a time, from the oldest incubating egg, so an early one can make the next one due. The oldest may be one of the visit's new eggs, whose chick rule 12 doesn't cover. Its lost eggs are the newest that are left. Age goes by first laying day, then by number.
- A nest can be visited more than once in a day. Later entries of other kinds aren't checked against a visit's counts, but an egg that it saw whole can't have hatched or failed before it.
- Every find, by `hatch` or by a visit, is dated by the entries that stand before it. So undoing an earlier `species`, `sitting` or early hatching dates it afresh, even if its chick is banded. That's refused if the chick then wasn't due, or was lost or banded before its first day. If an earlier version left such a loss or band, it stands beside the new days. Neither that nor a saved find that isn't due holds up an undo.
- A visit can't be undone ahead of a later `egg`, `unhatched`, `hatch`, `loss` or `band` in its nest, nor if a later visit or `close` would be refused without it. An `egg`, `hatch`, `loss` or `band` can't be undone ahead of a later visit to its nest.
- A nest's next visit is counted from the first day that one of its incubating eggs could hatch, which is never before that egg's last sighting, even if it's overdue. It's due after the band ages' spread, or the youngest band age if that's less, but at least a day.
- VISIT lines directly follow those that say BAND, with VISIT NOW first. "visit by" lines come first under "Coming up". Each kind is in order of nest.
- A chick that missed its band stays in the checks until its nest is closed, and can still be banded afterward.
- The checks ask for a new egg while an open nest is empty, and for two days after each egg, but not on a day that the nest was visited.
- Any male and female of one species can be given a nest, even if they're related, resting or in another nest. Opening it prints their relatedness.
- Pairs with an unknown parent have their own list, and aren't recommended.
- The relatedness limit starts at 12.5%, and a pair exactly at it is allowed.
- A rest starts on the day that the nest is closed.
- Pairs rank by known relatedness, then by the rest of the less rested bird, then by how complete their trees are. A bird with no nest on record counts as the most rested.
- Birds that are unsexed or under their species' adult age aren't paired. One with no hatch date counts as adult.
- Dates are compared two at a time for a clash, and a refusal names only one. A parent may be under adult age, and may be gone before its chicks hatch. A bird's nests are those in which it's one of the pair.
- An `update` that repeats a clashing date or parent is refused, even though that clash is saved already. So is a `--hatched` that mends one clash but leaves another.
- A bird's sex can be corrected until it has a nest or a chick.
- No species' timings are built in. New timings for a species apply to its existing nests and birds too, but never narrow a find.
- `today --on` and `pairs --on` use every record, even for a date in the past.
- Only `species` starts a diary, and it says so. Any other command fails without one, so that a run in the wrong folder can't say that there's nothing to check.
