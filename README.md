# Songbird Breeding Diary

A command that follows a keeper's nests from egg to banded bird. It prints each day's checks, so that you catch the few days when a chick's band fits. It learns each pair's timing, keeps a family tree, and ranks future pairs by relatedness and time rested.

Build it with `stet release -o out/songbird`, and put out/ on your PATH. `songbird --help` lists the commands. The diary is songbird-diary.json in the current folder, unless `--diary FILE` or `SONGBIRD_DIARY` names another.

## From egg to band
Enter a species and your birds once. These timings, in days, are only an example, so use your own.

    songbird species murai-batu --incubation 11-15 --band 5-7 --rest 30 --adult 300
    songbird bird JV-1 murai-batu --sex male
    songbird bird JV-2 murai-batu --sex female

Then record what you see. Without `--on`, the date is today in your time zone. Date a nest's opening before any egg could have been laid.

    songbird nest JV-1 JV-2 --on 2026-12-15
    songbird egg 1 --on 2026-12-17..2026-12-18    # in nest 1, on one of these days
    songbird egg 1 --on 2026-12-19
    songbird sitting 1 --on 2026-12-19            # the hen started to incubate
    songbird unhatched 1 --on 2026-12-31          # you looked, and there were only eggs
    songbird hatch 1 1 --found --on 2027-01-01    # egg 1 had hatched by then
    songbird today --on 2027-01-06

That prints:

    Checks for 2027-01-06:
      nest 1 (JV-1 x JV-2), chick 1: BAND today; band fits 2027-01-06..2027-01-07 (may fit 2027-01-05..2027-01-08)
      nest 1 (JV-1 x JV-2): VISIT NOW with bands: an unseen chick may be old enough
      nest 1 (JV-1 x JV-2), egg 2: overdue: candle it, or record its hatching or loss; due 2026-12-31..2027-01-02 (possible 2026-12-31..2027-01-03)

Enter a hatching by what you know of it:

| What you know | What to type |
|-|-|
| You found the chick today | `hatch 1 1`, which is the same as `hatch 1 1 --found` |
| You found it on an earlier day | `hatch 1 1 --found --on DATE` |
| The day that it hatched, even if that's today | `hatch 1 1 --on DATE` |
| That it hatched on one of a few days | `hatch 1 1 --on FIRST..LAST` |

A chick that you found may have hatched on any day since its egg was last seen whole. But the diary assumes that it was no quicker than its species or its pair has shown, and refuses a find if the egg wasn't due yet. **If the chick looks older than the diary says, enter its days by hand:** undo the find, and use `--on FIRST..LAST`. Days before the egg was last recorded whole, by its `egg`, an `unhatched` or a visit, are cut, and the receipt then ends:

    Days before 2026-12-15 don't count, since the egg was recorded whole then. If that's wrong, undo that entry.

That happens if you overlooked the chick. Undo the `unhatched`, and the days come back. For a visit or an `egg`, undo the hatching first, and enter it again afterward.

If you can't tell which egg hatched, name the oldest. To teach the diary a pair's timing, record the sitting, and enter `unhatched` each day that eggs are due. An `unhatched` counts only for the eggs that are incubating when you enter it, whatever its date. So enter it after the eggs that you saw, and before their hatchings.

    songbird band 1 1 JV-3 --on 2027-01-06        # the chick joins the family tree
    songbird loss 1 2 --why infertile --on 2027-01-06
    songbird close 1                              # once the parents are done; their rest starts
    songbird nests 1

## Keeping a nest by visits
You needn't tell the eggs apart. At each visit, count the whole eggs, the living unbanded chicks, and the eggs that are newly missing or thrown out. Each count is 0 to 30, and is 0 if you leave it out. Here's another way to keep nest 1:

    songbird nest JV-1 JV-2 --on 2026-12-01
    songbird visit 1 --eggs 1 --on 2026-12-02                        # Visit again by 2026-12-14.
    songbird visit 1 --eggs 3 --on 2026-12-05                        # Visit again by 2026-12-14.
    songbird visit 1 --eggs 3 --on 2026-12-14                        # Visit again by 2026-12-16.
    songbird visit 1 --eggs 1 --chicks 1 --lost 1 --on 2026-12-16    # Visit again by 2026-12-18.
    songbird visit 1 --chicks 2 --on 2026-12-18

The last of those prints:

    Entry 9: nest 1 visited on 2026-12-18: eggs 0, chicks 2
    Nest 1: murai-batu JV-1 x JV-2, open since 2026-12-01
      3 laid: 0 incubating, 1 failed, 2 hatched
      egg 1: laid 2026-12-01..2026-12-02, hatched 2026-12-14..2026-12-16, band fits 2026-12-21 (may fit 2026-12-19..2026-12-23)
      egg 2: laid 2026-12-02..2026-12-05, hatched 2026-12-16..2026-12-18, band fits 2026-12-23 (may fit 2026-12-21..2026-12-25)
      egg 3: laid 2026-12-02..2026-12-05, failed 2026-12-16

Then `band` each chick and `close` the nest, as above. A banded chick is no longer counted.

Anything more than the nest had is a new egg, laid on any day since the nest's previous visit, or else its opening, whatever eggs are on record. So **date a nest's opening before any egg could have been laid,** with `nest --on` if it has eggs already. Each extra chick is a find, from the oldest egg, and the lost eggs are the newest. A visit is refused if a chick is missing (first enter its `loss` or `band`), if an egg is (count it with `--lost`), or if a chick wasn't due yet (first give its days with `hatch --on`).

**Counts can't show one chick replacing another.** If one dies and another hatches between visits, it looks as if an egg is missing, and `--lost` would give the new chick the dead one's age. So enter the death with `loss` before the visit.

`today` says when to visit each nest that has incubating eggs, however you keep it: "visit by DATE", then "VISIT today" from that date, and "VISIT NOW with bands" once an unseen chick may be old enough. Visit when told, and each recorded egg's chick has a day when its band surely fits. That needs the eggs to keep to their species' timing, and bands to fit at more than one age. A chick that's put down to an egg that the same visit first counts may have no such day, so count the whole clutch before it's due. The day is promised only while the pair's earliest possible day stays as it was when the deadline was given. If the diary then learns that the pair may be quicker, a find's days widen, and you're still asked to try the band on every day that it may fit.

## Choosing pairs
    songbird update JV-3 --sex male
    songbird birds
    songbird tree JV-3
    songbird related JV-3 JV-2
    songbird limit 6.25
    songbird pairs --on 2027-12-01

Siblings are 50% related, half siblings 25% and first cousins 12.5%, which is the limit until you set one. Unknown ancestors may be related too, so a figure always says "at least", and birds with no link on record are shown as unknown. Pairs with an unknown parent are ranked in a list of their own, and aren't recommended.

Use `gone` for a banded bird that dies or is sold. To enter a bought bird's ancestors, add each with `bird`, mark it `gone`, and name it with `--father` or `--mother`.

## Replacing a band
    songbird reband JV-1 JV-9 --on 2026-12-05

If a band is cut off or wears smooth, `reband OLD NEW` records the one that you fitted. The diary then behaves as if the bird had always worn NEW, and it keeps its family, its nests, its rest and its pairs' timing. Call it NEW from then on. Only `log` and `undo` still show entries as you wrote them. The date is just for the log, and is today unless you give one.

A bird can be rebanded more than once, and while it's nesting. It's refused if no bird wears OLD, the bird is gone, the date is in the future, or any bird wears NEW or has worn it. Undoing it gives the bird OLD again, unless a later entry names NEW.

## Mistakes
    songbird log
    songbird undo 14

An entry can be undone unless a later one depends on it. So to correct an egg or a hatching, first undo that nest's later `unhatched` entries, and enter them again afterward.

A found chick is dated by the entries that stand before its find, so undoing a mistake among them dates it afresh. That's refused if the chick then wouldn't have been due, or would have been lost or banded before it hatched. Later timings for its species can widen its days, but never narrow them. So if you found a chick while the incubation was mistyped, correct the `species`, and then undo the find and enter it again.

An undone visit is as if you'd never entered it: later visits keep their counts, and take over its eggs and chicks. That's refused if they can't, or if the nest has a later `egg`, `unhatched`, `hatch`, `loss` or `band`. Nor can an `egg`, `hatch`, `loss` or `band` be undone ahead of a later visit to its nest.

The exit code is 1 if a command is refused or the diary can't be read or saved, 2 for a wrong command line, and 3 if only the output was lost.

A `sitting` is refused if it's after the last day on which one of its nest's chicks may have hatched, and so is a `hatch` whose last day is before its nest's sitting. The same day is fine, and the refusal names the other record's date. `undo` never refuses for this, and a diary that has such a sitting still opens. Undo it, or that hatching teaches nothing of how early the pair can be.

To catch a mistyped year, `bird`, `update`, `nest` and `gone` refuse a date or a parent that makes one of these clashes, and name both records:
- a bird hatched before its father or mother did, or on the same day
- a nest opened before either of its pair hatched
- a bird gone before it hatched, or before one of its nests was opened

Ranges clash only if no days in them would do, and an unknown hatch date clashes with nothing. If it's the earlier record that's wrong, correct it first, by `update` or `undo`. `band` and `undo` never refuse a clash, and a diary that has one still opens.

## What's proved, and what's tested
The numbers are those of the rules in NOTES.md. No proof says that a command can't crash. REVIEWS.md lists the bugs that reviews have found.

Two jobs that every rule relies on are only tested:
- reading your command, passing it to the right entry or report, and printing the result
- going through your saved entries in order, so that each report has your latest limit, timings, `update`s and `unhatched`s, and nothing that you've undone

**Banding (1, 8, 15)**

An egg's earliest day is the first that its species could hatch, or sooner if one of its pair's eggs has surely been quicker. A hatching that's dated before its nest's `sitting`, as an older diary may have, doesn't count toward that.
- Proved: once an egg is on record, no true entry rules out the day that it really hatched. For a find, that assumes that it didn't hatch before its earliest day. For a visit, it also assumes that each chick and loss was put down to the right egg.
- Proved: `hatch` enters the chick as found, unless you give its days by `--on` without `--found`.
- Proved: the function that dates a find by `hatch` starts it on the later of its egg's last sighting and its earliest day, going by the diary as it stood before that entry. Only a find that isn't due by that diary goes by its saved days.
- Proved: the check on a new `sitting` or `hatch` refuses it just when it has a chick hatch before its hen sat. That the check is made, and that no other entry or undo leaves such a chick, are only tested.
- Proved: the day's checks ask for a band on every day that a living, unbanded chick could be the right age, and warn you on any day that could be its last. They include each incubating egg from its earliest day.
- Proved: the report has a line for each check that's due, ahead of "Coming up".
- Only tested: that you aren't told to band on other days, the dates printed beside a check, and how the likely days narrow. One test follows chicks with known hatch days through random visits to their bands.
- Only tested: that the order in which you enter hatchings makes no difference to the checks, that an undo leaves the other entries meaning what they did, and that a chick's days are no wider than they need be.
- Only tested: the warning that your hatch days were cut, that correcting an egg loses no sighting, and that an undone entry leaves no trace in a find. One test compares each undo with a diary that never had the entry.

**Visits (11, 12, 14)**
- Proved: after a visit, the nest has just the whole eggs and unbanded chicks that you counted, and just as many more failed eggs as you said were lost.
- Proved: a visit adds its new eggs as laid from the nest's previous visit, or else its opening, unless it's marked as saved by an earlier version. That just those visits are marked is only tested.
- Proved: each nest with an incubating egg has a "visit by" date, which is after the first day that one could hatch. The day's checks always include that visit, and it's due from that date.
- Proved: on that date, a new chick is no older than the band ages' spread (2 days for 5-7), unless bands fit at only one age. That goes by the pair's timing as it was when the date was given.
- Only tested: which visits are refused, which eggs are new, hatched or lost, and their other dates, all compared with entering them by hand. So are the deadline's exact day, printing it, and that an undone visit leaves no trace.
- Only tested: rule 12 as a whole. One test follows real eggs through a keeper who only counts them and visits when told, and checks that each chick's days hold its real one, whichever egg it was put down to. Another does that for a keeper who also enters some eggs by hand.

**Eggs and bands (2, 3)**
- Proved: each egg is counted under its own fate, and the counts add up to those laid. Short of an undo, no egg disappears or has two endings. A closed nest has none incubating.
- Proved: a band that's in the tree can't be given to another bird, no two chicks wear the same band, and every banded chick's band is in the tree.
- Only tested: printing the nests, and that different spellings of a band are the same band.

**Replacing a band (3, 13)**
- Proved: after a `reband`, the diary has the same birds, parents, dates, nests and eggs, with NEW wherever it had OLD. Each bird is ready to breed on just the same days as before, and no clash of dates is added.
- Proved: short of an undo, no bird ever wears a replaced band again, and no entry that names one is accepted.
- Only tested: that a pair's learned timing is just as it was, that the bird keeps its place in lists, the other refusals, and undoing a `reband`. One test replaces and gives back bands at random, and compares receipts, refusals and reports with those of a diary that has no `reband`.

**Pairs (4, 5)**
- Proved: a bird has just the parents that you gave it, or those of its nest. A ranked pair's figure is exactly what the textbook's tabular method gives for those two birds.
- Proved: no pair is ranked if that's above the limit, or if either bird is gone, nesting or resting. Every other adult male and female of one species are ranked as a pair, and are recommended just when all four parents are known.
- Proved: the table under "recommended" is made from the recommended pairs alone, each with its own figure.
- Only tested: that the tabular method agrees with following a gene through every way to inherit it. The order of the pairs, the other printed lists and the tables' layout are compared with a plain model, on random flocks.

**Unknown ancestry (6)**
- Proved: in `pairs` and `related`, a figure is either "unknown" or "at least" a percentage above zero, rounded down, and the ancestry beside it always says that something is unknown. In `birds`, the cell for a parent who isn't on record says "unknown".
- Proved: the diary rightly counts how many generations back a pair's first unknown ancestor is.
- Only tested: the words for that count, writing out a percentage, and `tree`.

**Birds' dates (9)**
- Proved: only `band` and `undo` can add a clash. No `bird`, `update`, `nest` or `gone` is accepted whose own dates or parents are part of one. If an entry is refused for a clash, the two records named really clash, and that entry gave one of the dates or the parent.
- Only tested: the words of a refusal, and that `undo` doesn't refuse a clash. What's accepted and refused is also compared with a plain model, on random entries.

**Your records (7, 10)**
- Proved: an accepted entry is added at the end of the log, and a refused one changes nothing. Only `undo` strikes one out, and only the one that you named. No entry is erased or rewritten, and no undo leaves an entry without one that it needs, such as a hatching without its egg.
- Proved: the diary that the reports read has every bird, nest, egg, hatching, loss, band and closing that you haven't undone, and the day of each such visit. A band that you replaced is there as the one that its bird wears now. The compiler checks that only one function writes files.
- Only tested: that older diaries still open with the same eggs hatched, lost and banded, even with clashes, and saving and loading, with power cuts and two commands at once.

That no bird is its own ancestor is checked as the program runs.

On a test diary of 12,400 birds, with 400 ready to breed, `pairs` takes under a second. With its 3,000 nests kept by visits, `today` takes about 0.05 s. Each `reband` on record adds about 0.1 ms to a command, or a second if nearly every bird has had one.
