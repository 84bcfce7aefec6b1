# Songbird Breeding Diary

A chick's leg band fits on only a few days. This command helps a keeper of songbirds to catch them. You record what you see in each nest, and it tells you each day which nests to check and which chicks to band. As it goes, it learns each pair's timing and builds a family tree, which it uses to rank future pairs by relatedness and time rested.

## Getting started
Build the program with `stet release -o out/songbird`, and put out/ on your PATH. `songbird --help` lists the commands. The diary is the file songbird-diary.json in the current folder, unless `--diary FILE` or `SONGBIRD_DIARY` names another.

The examples on this page make up one diary, so you can type them in order in an empty folder. First enter a species and your birds.

    songbird species murai-batu --incubation 11-15 --band 5-7 --rest 30 --adult 300
    songbird bird JV-1 murai-batu --sex male
    songbird bird JV-2 murai-batu --sex female

That says that an egg takes 11 to 15 days to hatch, a band fits a chick that's 5 to 7 days old, parents rest for 30 days after a nest, and a bird may breed when it's 300 days old. These timings are only an example, so use your own.

## Following a nest from egg to band
Open a nest for the pair, on a day before any egg could have been laid, and then record what you see. If you leave out `--on`, the date is today in your time zone.

    songbird nest JV-1 JV-2 --on 2026-09-01       # this opens nest 1
    songbird egg 1 --on 2026-09-03..2026-09-04    # an egg was laid in it on one of these days
    songbird egg 1 --on 2026-09-05
    songbird sitting 1 --on 2026-09-05            # the hen started to incubate
    songbird unhatched 1 --on 2026-09-17          # you looked, and there were only eggs
    songbird hatch 1 1 --found --on 2026-09-18    # you found the chick of nest 1's egg 1

Each morning, ask what needs checking.

    songbird today --on 2026-09-23

That prints:

    Checks for 2026-09-23:
      nest 1 (JV-1 x JV-2), chick 1: BAND today; band fits 2026-09-23..2026-09-24 (may fit 2026-09-22..2026-09-25)
      nest 1 (JV-1 x JV-2): VISIT NOW with bands: an unseen chick may be old enough
      nest 1 (JV-1 x JV-2), egg 2: overdue: candle it, or record its hatching or loss; due 2026-09-17..2026-09-19 (possible 2026-09-17..2026-09-20)

The band surely fits on the days after "band fits", and is worth trying on those after "may fit". Band the chick, say what became of the other egg, and close the nest once the parents are done.

    songbird band 1 1 JV-3 --on 2026-09-23        # the chick joins the family tree
    songbird loss 1 2 --why infertile --on 2026-09-23
    songbird close 1 --on 2026-10-20              # the parents' rest starts on this day
    songbird nests 1                              # this shows the nest, egg by egg

`loss` also records the death of a chick that has no band yet.

To teach the diary a pair's timing, record the sitting, and enter `unhatched` on each day that eggs are due. An `unhatched` counts only for the eggs that are incubating when you enter it, whatever its date. So enter it after the eggs that you saw, and before their hatchings.

## Choosing a pair
Enter a young bird's sex once you know it. When you buy a bird, enter the ancestors that you know of too, and mark them `gone`, as you would a banded bird that dies or is sold.

    songbird update JV-3 --sex male
    songbird bird BT-1 murai-batu --sex male
    songbird bird BT-2 murai-batu --sex female
    songbird gone BT-1
    songbird gone BT-2
    songbird bird BT-3 murai-batu --sex female --father BT-1 --mother BT-2
    songbird pairs --on 2027-08-01

The last of those prints:

    Pairs for 2027-08-01, with a relatedness limit of 12.5%

    murai-batu, recommended:
          Pair         Relatedness                  Ancestry                  Rested
      1.  JV-3 x BT-3  unknown (no link on record)  a grandparent is unknown  no nest on record

    murai-batu, not recommended, since a parent is unknown and they may be close kin:
          Pair         Relatedness                  Ancestry             Rested
      1.  JV-1 x JV-2  unknown (no link on record)  a parent is unknown  285 days
      2.  JV-1 x BT-3  unknown (no link on record)  a parent is unknown  285 days

    murai-batu, left out:
      1 pair above the limit

A pair is left out if it's above your relatedness limit, or if either bird is gone, nesting, resting, too young or unsexed. Pairs with an unknown parent are ranked in a list of their own, and aren't recommended.

Siblings are 50% related, half siblings 25% and first cousins 12.5%. The limit is 12.5% until you set one, and a pair that's exactly at it is allowed. Unknown ancestors may be related too, so a figure always says "at least", and birds with no link on record are shown as unknown.

    songbird limit 6.25           # this sets the limit
    songbird related JV-3 JV-2    # this compares two birds
    songbird tree JV-3            # this shows a bird's ancestors
    songbird birds                # this lists every bird

## Keeping a nest by visits
You needn't tell the eggs apart. Instead, you can count at each visit the whole eggs, the living unbanded chicks, and the eggs that are newly missing or thrown out. Each count is 0 to 30, and is 0 if you leave it out. Here's the first pair's next nest, kept in that way.

    songbird nest JV-1 JV-2 --on 2026-12-01
    songbird visit 2 --eggs 1 --on 2026-12-02
    songbird visit 2 --eggs 3 --on 2026-12-05
    songbird visit 2 --eggs 3 --on 2026-12-14
    songbird visit 2 --eggs 1 --chicks 1 --lost 1 --on 2026-12-16

The last of those prints:

    Entry 24: nest 2 visited on 2026-12-16: eggs 1, chicks 1, lost 1
    Nest 2: murai-batu JV-1 x JV-2, open since 2026-12-01
      3 laid: 1 incubating, 1 failed, 1 hatched
      egg 1: laid 2026-12-01..2026-12-02, hatched 2026-12-14..2026-12-16, band fits 2026-12-21 (may fit 2026-12-19..2026-12-23)
      egg 2: laid 2026-12-02..2026-12-05, incubating, due 2026-12-16..2026-12-20
      egg 3: laid 2026-12-02..2026-12-05, failed 2026-12-16
      Expecting 11-15 days of incubation, from the species' timing.
    Visit again by 2026-12-18.

Visit again when you're told to. Then band each chick, and close the nest.

    songbird visit 2 --chicks 2 --on 2026-12-18
    songbird band 2 1 JV-4 --on 2026-12-21
    songbird band 2 2 JV-5 --on 2026-12-23
    songbird close 2 --on 2027-01-05

Anything more than the nest had is a new egg. It may have been laid on any day since the nest's previous visit, or else its opening, whatever eggs are on record. So if a nest has eggs already, **use `nest --on` to date its opening before any of them could have been laid.** Each extra chick counts as found, and comes from the oldest egg. The lost eggs are the newest.

A visit is refused if a chick is missing (first enter its `loss` or `band`), if an egg is missing (count it with `--lost`), or if a chick wasn't due yet (first give its days with `hatch --on`).

However you keep a nest, `today` says when to visit it while it has incubating eggs. It says "visit by DATE", then "VISIT today" from that date, and "VISIT NOW with bands" once an unseen chick may be old enough. If you visit when told, each recorded egg's chick has a day when its band surely fits. That needs the eggs to keep to their species' timing, and bands to fit at more than one age. If the diary learns that the pair may be quicker after it has given you a date, a found chick may lose its sure day. You're still asked to try the band on every day that it may fit.

## Saying when a chick hatched
Enter a hatching by what you know of it. If you can't tell which egg hatched, name the oldest.

| What you know | What to type |
|-|-|
| You found the chick today. | `hatch NEST EGG`, with or without `--found` |
| You found it on an earlier day. | `hatch NEST EGG --found --on DATE` |
| You know the day that it hatched, even if that's today. | `hatch NEST EGG --on DATE` |
| It hatched on one of a few days. | `hatch NEST EGG --on FIRST..LAST` |

A chick that you found may have hatched on any day since its egg was last seen whole. But the diary assumes that it was no quicker than its species or its pair has shown, and refuses a find if the egg wasn't due yet. **If the chick looks older than the diary says, undo the find, and give its days with `--on FIRST..LAST`.**

The days that you give are cut if they start before the egg was last recorded whole, by its `egg`, an `unhatched` or a visit. The receipt then says which days don't count. If you had overlooked the chick, undo the `unhatched`, and the days come back. To undo a visit or an `egg`, undo the hatching first, and enter it again afterward.

## Replacing a band
If a band is cut off or wears smooth, record the one that you fitted with `reband OLD NEW`.

    songbird reband JV-1 JV-9 --on 2027-01-06

The diary then behaves as if the bird had always worn NEW, so it keeps its family, its nests, its rest, its pairs' timing and its place in every list. Call it NEW from then on. Only `log` and `undo` still show entries as you wrote them, and the date is just for the log.

A bird can be rebanded more than once, and while it's nesting. A `reband` is refused if no bird wears OLD, the bird is gone, the date is in the future, or any bird wears NEW or has worn it. Undoing it gives the bird OLD again.

## Mending a mistake
`log` lists your entries with their numbers, and `undo` strikes one out. Here the last nest's closing gets another date.

    songbird log
    songbird undo 28
    songbird close 2 --on 2027-01-07

An entry can be undone unless a later one depends on it. The refusal names that one, so undo it first, and enter it again afterward. For example, before you can correct an egg or a hatching, you have to undo its nest's later visits and `unhatched` entries.

An undone entry is as if you'd never made it, except that later entries keep the numbers that they were given. Later visits keep their counts, and take over an undone visit's eggs and chicks, and a chick that you found after the mistake is dated afresh. New timings for a species can widen a found chick's days, but never narrow them. So if you found a chick while the incubation was mistyped, correct the `species`, and then undo the find and enter it again.

The diary catches some mistakes as you type them. It refuses a `sitting` that's after the last day on which one of its nest's chicks may have hatched, and a `hatch` whose last day is before its nest's sitting. The same day is fine. To catch a mistyped year, `bird`, `update`, `nest` and `gone` refuse a date or a parent that makes one of these clashes, and name both records:
- A bird hatched before its father or mother did, or on the same day.
- A nest was opened before either of its pair hatched.
- A bird was gone before it hatched, or before one of its nests was opened.

Ranges clash only if no days in them would do, and an unknown hatch date clashes with nothing. If it's the earlier record that's wrong, correct it first, by `update` or `undo`. `band` never refuses a clash. A diary that already has a clash still opens, and so does one with a sitting after a hatching. Undo such a sitting, or that hatching teaches nothing of how early the pair can be.

The exit code is 1 if a command is refused or the diary can't be read or saved, 2 if the command line is wrong, and 3 if only the output was lost.

## Known limits
- A found chick's hatch days widen if the diary later learns that its egg could have been quicker. Its `loss` or `band` is still refused on a day that only the widened days allow. Enter it on the day of the find, which is accepted.
- Counts can't show one chick replacing another. If one dies and another hatches between visits, the refusal says that an egg is missing and suggests `--lost`, which would give the new chick the dead one's age. Enter the death with `loss` instead, and then the visit.
- A banded chick that you count at a visit is taken for a new hatching. Undo that visit, and enter it again without that chick.
- A chick whose egg is first counted at the same visit may have no sure band day. Try its band on each day that `today` asks you to. To avoid this, count the whole clutch before it's due.
- A `sitting` that's dated late teaches too short an incubation. Undo it, and if you know the day that the hen really started, give that with `--on`.
- `reband` uses up the old number, so no other bird can be given it. Mend a mistyped band by undoing its entry and making it again.
- Only `undo` makes a wrong parent unknown again, or lets a bird's sex be corrected once it has had a nest. For a parent, undo the entry that named it. For a sex, undo the bird's nests, and then use `update`.
- `update` can give a banded chick other parents than its nest's pair, with no warning. That's how to record fostering, so check with `tree` that you named the right bird.
- An undo can add a clash without a word. A hatch date also isn't compared with those of the bird's grandparents, or with the laying of its own egg. So look over the dates in `birds` after an `undo` or an `update`, and mend a wrong one with `update --hatched`.
- A version of this program from before the last change to visits can't read a diary with visits that this one has saved. Use this version wherever you open the diary, or copy the file first if you may need to go back.

## What's proved, and what's only tested
What's proved holds for every diary and every entry, and the compiler checks the proofs. What's only tested has been tried on examples, and often on random ones too. No proof says that a command can't crash. The rules' numbers below are those in NOTES.md.

Every rule relies on two jobs that are only tested. One is reading your command, passing it to the right entry or report, and printing the result. The other is going through your saved entries in order, so that each report has your latest limit, timings, `update`s and `unhatched`s, and nothing that you've undone.

### Banding (rules 1, 8 and 15)
An egg's earliest day is the first that its species could hatch, or sooner if one of its pair's eggs has surely been quicker. A hatching that's dated before its nest's `sitting`, as an older diary may have, doesn't count toward that.

These are proved:
- The day's checks ask for a band on every day that a living, unbanded chick could be the right age, and warn you on any day that could be its last. They include each incubating egg from its earliest day.
- The report has a line for each check that's due, ahead of "Coming up".
- Once an egg is on record, no true entry rules out the day that it really hatched. For a find, that assumes that it didn't hatch before its earliest day. For a visit, it also assumes that each chick and loss was put down to the right egg.
- `hatch` enters the chick as found, unless you give its days by `--on` without `--found`.
- The function that dates a find by `hatch` starts it on the later of its egg's last sighting and its earliest day, going by the diary as it stood before that entry. Only a find that isn't due by that diary goes by its saved days.
- The check on a new `sitting` or `hatch` refuses it just when it has a chick hatch before its hen sat.

These are only tested:
- You aren't told to band on other days, the right dates are printed beside a check, and the likely days narrow as they should. One test follows chicks with known hatch days through random visits to their bands.
- A chick's days are no wider than they need be, and the order in which you enter hatchings makes no difference to the checks.
- The check on a `sitting` or a `hatch` is really made, and no other entry or undo leaves a chick that hatched before its hen sat.
- You're warned when the hatch days that you gave are cut.
- An undo leaves the other entries meaning what they did, loses no sighting of an egg that you correct, and leaves no trace in a find. One test compares each undo with a diary that never had the entry.

### Visits (rules 11, 12 and 14)
These are proved:
- After a visit, the nest has just the whole eggs and unbanded chicks that you counted, and just as many more failed eggs as you said were lost.
- A visit adds its new eggs as laid from the nest's previous visit, or else its opening, unless it's marked as saved by an earlier version.
- Each nest with an incubating egg has a "visit by" date, which is after the first day that one could hatch. The day's checks always include that visit, and it's due from that date.
- On that date, a new chick is no older than the band ages' spread (2 days for 5-7), unless bands fit at only one age. That goes by the pair's timing as it was when the date was given.

These are only tested:
- The right visits are refused, and the right eggs are new, hatched or lost, with the right dates. A test compares each visit with entering its eggs by hand.
- Just the visits that an earlier version saved are marked so, and an undone visit leaves no trace.
- The "visit by" date is exactly the right day, and is printed.
- If you visit when told, each recorded egg's chick has a sure band day. One test follows real eggs through a keeper who only counts them, and checks that each chick's days hold its real one, whichever egg it was put down to. Another does that for a keeper who also enters some eggs by hand.

### Eggs and bands (rules 2, 3 and 13)
These are proved:
- Each egg is counted under its own fate, and the counts add up to those laid. Short of an undo, no egg disappears or has two endings. A closed nest has none incubating.
- A band that's in the tree can't be given to another bird, no two chicks wear the same band, and every banded chick's band is in the tree.
- After a `reband`, the diary has the same birds, parents, dates, nests and eggs, with NEW wherever it had OLD. Each bird is ready to breed on just the same days as before, and no clash of dates is added.
- Short of an undo, no bird ever wears a replaced band again, and no entry that names one is accepted.

These are only tested:
- The nests are printed rightly, and different spellings of a band are the same band.
- A rebanded bird keeps its pairs' learned timing and its place in lists, and a `reband` is otherwise refused and undone as this page says. One test replaces and gives back bands at random, and compares receipts, refusals and reports with those of a diary that has no `reband`.

### Pairs and unknown ancestry (rules 4, 5 and 6)
These are proved:
- A bird has just the parents that you gave it, or those of its nest. A ranked pair's figure is exactly what the textbook's tabular method gives for those two birds.
- No pair is ranked if that's above the limit, or if either bird is gone, nesting or resting. Every other adult male and female of one species are ranked as a pair, and are recommended just when all four parents are known.
- The table under "recommended" is made from the recommended pairs alone, each with its own figure.
- In `pairs` and `related`, a figure is either "unknown" or "at least" a percentage above zero, rounded down, and the ancestry beside it always says that something is unknown. In `birds`, the cell for a parent who isn't on record says "unknown".
- The diary rightly counts how many generations back a pair's first unknown ancestor is.

These are only tested:
- The tabular method agrees with following a gene through every way to inherit it.
- The order of the pairs, the other printed lists and the tables' layout agree with a plain model, on random flocks.
- That count of generations, a percentage and a `tree` are written out rightly.

The program checks as it runs that no bird is its own ancestor.

### Birds' dates (rule 9)
These are proved:
- Only `band` and `undo` can add a clash. No `bird`, `update`, `nest` or `gone` is accepted whose own dates or parents are part of one.
- If an entry is refused for a clash, the two records named really clash, and that entry gave one of the dates or the parent.

It's only tested that a refusal is worded rightly, and that `undo` doesn't refuse a clash. A test also compares what's accepted and refused with a plain model, on random entries.

### Your records (rules 7 and 10)
These are proved:
- An accepted entry is added at the end of the log, and a refused one changes nothing. Only `undo` strikes one out, and only the one that you named. No entry is erased or rewritten, and no undo leaves an entry without one that it needs, such as a hatching without its egg.
- The diary that the reports read has every bird, nest, egg, hatching, loss, band and closing that you haven't undone, and the day of each such visit. A band that you replaced is there as the one that its bird wears now.
- Only one function writes files.

These are only tested:
- Older diaries still open with the same eggs hatched, lost and banded, even if they have clashes.
- The diary is saved and loaded whole, even if the power fails or two commands run at once.

## Speed
On a test diary of 12,400 birds, with 400 ready to breed, `pairs` takes under a second. With its 3,000 nests kept by visits, `today` takes about 0.05 s. Each `reband` on record adds about 0.1 ms to a command, or a second if nearly every bird has had one.
