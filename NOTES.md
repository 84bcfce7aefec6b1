# Notes

## Open questions
None.

## Rules that must always hold
1. I'm told to band a living chick on every day that its band may fit.
2. Every egg is accounted for as incubating, failed or hatched.
3. Every band identifies one bird.
4. A pair above my relatedness limit is never recommended.
5. A bird that's still nesting or resting is never recommended.
6. Unknown ancestry is always shown as unknown, and never as unrelated.
7. Nothing that I've recorded is lost, even if the power fails or two commands run at once.
8. Unless I give a hatching's days myself, the diary treats the chick as found.
9. No bird, update, nest or `gone` that I enter adds a clash of dates, in whatever order I enter them.
10. Every diary that opened before still opens, with all of its records, and the same eggs hatched, lost and banded.
11. After a visit, the nest has just the eggs and chicks that I counted, and no egg fails unless I said so.
12. If I visit when told, and eggs keep to their species' timing, each recorded egg's chick has a day when its band surely fits, unless bands fit at only one age. That day is promised only while the pair's earliest possible day stays as it was when the deadline was given.
13. A rebanded bird keeps its whole history: its family, its nests, its rest, and what the diary has learned of its pairs' timing.
14. However I mix `egg` and `visit`, a visit's new eggs keep every possible laying day.
15. An undone entry leaves no trace in a found chick's days. The one exception is a find that an earlier version left not due, which keeps its saved days.

## Other rules
These are the ones that neither SPEC.md nor README.md gives.

### The diary and its birds
- Only `species` starts a diary, and it says so. Any other command fails without one, so that a run in the wrong folder can't say that there's nothing to check.
- No species' timings are built in. New timings for a species apply to its existing nests and birds too.
- `today --on` and `pairs --on` use every record, even for a date in the past.
- Bands and species' names ignore case, and a space is the same as a hyphen. Bands are ASCII.
- A band is never used twice, even in another species or by the bird that once wore it. Only undoing the entry that gave it frees it.
- A bird in the family tree keeps the hatch days that it had when it was banded, unless `update` changes them or an earlier entry is undone.
- A bird's sex can't be corrected while it's named as another's parent.
- Dates are compared two at a time for a clash, and a refusal names only one. A parent may be under adult age, and may be gone before its chicks hatch. A bird's nests are those in which it's one of the pair.
- An `update` that repeats a clashing date or parent is refused, even though that clash is saved already. So is a `--hatched` that mends one clash but leaves another.

### Nests and visits
- Any male and female of one species can be given a nest, even if they're related, resting or in another nest. Opening it prints their relatedness.
- A record is refused if it's in the future or contradicts its nest's other records. Apart from a find that isn't due, none is refused for being earlier or later than expected.
- An egg counts as whole on its first laying day. A chick hatches at age 0, and one that dies still counts as a hatched egg.
- The refusal of a `sitting` after a hatching, or of a hatching before the sitting, names the other record's date. Of several chicks it names the earliest, even one that's banded or dead.
- A nest can be visited more than once in a day. Later entries of other kinds aren't checked against a visit's counts, but an egg that it saw whole can't have hatched or failed before it.
- A visit's new eggs take the lowest free numbers. If an earlier version saved the visit, they're also dated no earlier than the newest egg's first laying day, even if that egg has hatched or failed.
- A visit's extra chicks are found one at a time, so an early one can make the next one due. Its lost eggs are then taken from those that are left. An egg's age goes by its first laying day, then by its number, so the oldest may be one of the visit's new eggs, whose chick rule 12 doesn't cover.

### Timing
- Incubation counts from the later of an egg's laying and the hen's sitting. If no sitting is recorded, it may have started on any day up to the last egg.
- A pair's own timing replaces its species' as the likely window once three of its eggs have incubations known to within a day, as they are if the sitting is recorded and `unhatched` is entered the day before a find. In that learning, a find isn't taken to be quicker than both its species and the quickest that any of its pair's eggs has surely been.
- After one egg hatches, its nestmates are expected to take as long, give or take a day. If it kept to its species' timing, they're held to that too, or to the pair's if it kept to both.
- Learning never delays a check. In working out a pair's earliest day, a hatching whose day isn't known counts as on its latest.
- Every find, by `hatch` or by a visit, is dated from the later of its egg's earliest day and its last sighting, going by the entries that stand before it. So undoing an earlier sighting, `species`, `sitting` or early hatching dates it afresh, even if its chick is banded. Later entries only widen its days, as they do if the species' incubation is shortened, or any of the pair's eggs turns out to have hatched early, even this one. Rule 1 goes by those widened days.

### The day's checks
- A nest's next visit is counted from the first day that one of its incubating eggs could hatch, which is never before that egg's last sighting, even if it's overdue. It's due after the band ages' spread, or the youngest band age if that's less, but at least a day.
- VISIT lines directly follow those that say BAND, with VISIT NOW first. "visit by" lines come first under "Coming up". Each kind is in order of nest.
- A chick that missed its band stays in the checks until its nest is closed, and can still be banded afterward.
- The checks ask for a new egg while an open nest is empty, and for two days after each egg, but not on a day that the nest was visited.

### Pairs
- Pairs rank by known relatedness, then by the rest of the less rested bird, then by how complete their trees are. A bird with no nest on record counts as the most rested.
- A bird with no hatch date counts as adult.

### Undo
- A later entry holds up an undo in these cases, where "later" goes by the log and not by date:
  - It would be refused without the undone one, other than for a clash or a sitting after a hatching. For example, it names a `reband`'s new band, or it's a visit or a `close` that needs an earlier visit's loss.
  - It's an `unhatched`, and the undone one is an `egg`, a hatching, an egg's loss or a visit in its nest.
  - One of the two is a visit, and the other is an `egg`, `hatch`, `loss` or `band` in its nest.
  - It's a chick's loss, and the undone one is that chick's hatching.
  - Its chick would then be found when it wasn't due, or lost or banded before its first day. An entry that an earlier version left so holds up no undo, and such a loss or band stands beside its chick's new days.
