# Reviews

## 2027-01-08, of 7f5e664
Tried on the built program, with nothing wrong found:
- 900 random nests with known hatch days, kept by visits when told. No band day was missed, and each chick had a sure day.
- 50 random family trees, entered out of order and rebanded. The recommended pairs matched a separate model's.
- 45,000 random commands, to make or undo an entry. None panicked, or left a diary that wouldn't open.
- Rebands and their undos, odd bands and reasons, the years 0000 and 9999, and time zones.
- A diary that's cut short, empty, doubled, piped in or behind a symbolic link, other JSON in its place, and 65 commands at once.
- 12,400 birds. README.md's times hold. With 4,000 ready to breed, `pairs` takes 7 s and 1.1 GB.

### Bugs, worst first
Each example starts from a new diary with these three entries:

    songbird species m --incubation 11-15 --band 5-7 --rest 30 --adult 300
    songbird bird A m --sex male
    songbird bird B m --sex female

**1. A sitting that starts after a chick has hatched is accepted, and can cost another chick its band.**

    songbird nest A B --on 2026-11-01
    songbird egg 1 --on 2026-11-02
    songbird hatch 1 1 --on 2026-11-10            # this pair can hatch in 8 days
    songbird band 1 1 C --on 2026-11-16
    songbird nest A B --on 2026-12-10
    songbird egg 2 --on 2026-12-12
    songbird sitting 1 --on 2026-12-12            # a slip for nest 2
    songbird hatch 2 1 --found --on 2026-12-25
    songbird today --on 2026-12-27

- Right: refuse the sitting, since nest 1's only egg hatched a month before. NOTES.md says that a record is refused if it "contradicts its nest's other records". `today` should say "BAND NOW, tomorrow may be too late; band may fit 2026-12-25..2027-01-01", as it does without that entry (rule 1).
- Seen: the sitting is saved without a warning, and the pair's early hatching no longer counts. On the 25th, 26th and 27th, `today` says "too young to band; band fits 2026-12-30". A chick as quick as its sibling can only be banded on those three days.
- The other order is accepted too: a `hatch` that's dated weeks before its nest's recorded sitting.

**2. A found chick keeps the days that a mistake gave it, after the mistake is undone or corrected.**

    songbird nest A B --on 2026-12-10
    songbird egg 1 --on 2026-12-12
    songbird egg 1 --on 2026-12-13
    songbird hatch 1 1 --on 2026-12-14            # entry 7, a slip for the 24th
    songbird hatch 1 2 --found --on 2026-12-25
    songbird undo 7
    songbird hatch 1 1 --on 2026-12-24
    songbird today --on 2026-12-25

- Right: chick 2 hatched on the 24th or 25th, so it's "too young to band; band fits 2026-12-30..2026-12-31". That's what is printed if entry 7 was never made, and README.md says that undone entries have no effect.
- Seen: "BAND NOW, tomorrow may be too late; band may fit 2026-12-18..2027-01-01", for a chick that's at most a day old. It has no sure day, and joins the family tree as hatched 2026-12-13..2026-12-25. `log` says only "found hatched on 2026-12-25", so no standing entry shows why.
- The same happens if a chick is found while its species is mistyped as `--incubation 1-15`. Entering 11-15 changes nothing, though NOTES.md says that new timings "apply to its existing nests and birds too". Undoing the mistyped entry mends a visit's chick, but not one entered by `hatch`.

**3. A chick's loss is refused as before its hatching, on a day when the diary says that it may have hatched.**

    songbird nest A B --on 2026-12-01
    songbird egg 1 --on 2026-12-02
    songbird egg 1 --on 2026-12-02
    songbird hatch 1 1 --found --on 2026-12-14
    songbird hatch 1 2 --on 2026-12-11            # egg 1 is now shown as hatched 2026-12-10..2026-12-14
    songbird loss 1 1 --on 2026-12-12

- Right: accept it, as for a chick found dead, since it contradicts no record. It's accepted if the two hatchings are entered the other way round, and README.md says that their order makes no difference.
- Seen: exit 1, "that's before the chick hatched (2026-12-13)".

### For the owner to decide
Each of these follows a written rule, and could still hurt a keeper.
- **Eggs that are there when a nest is opened count as laid that day.** After `nest` and `visit --eggs 3` on 2026-12-10, the diary says "Visit again by 2026-12-23". If the eggs were 10 days old, their chicks may be past band age by then, yet it promises "band fits 2026-12-28". Should it warn, or ask for an earlier opening?
- **Mending a mistyped band with `reband` uses up that number.** After `reband JV-14 JV-13`, the bird that really wears JV-14 can't be entered. Should a replaced band be free again, or README.md say to use `undo` for a typo?
- **A wrong parent can't be made unknown again** by `update`. If it came with the `bird` entry, that has to be undone, after all of the bird's nests. Until then its ancestry is shown as known. Should there be a way to say "unknown"?
- **An undo can add a clash without a word.** C was entered as hatched in 2024, corrected to 2026-12-01, and given a father hatched in 2025. Undoing the correction leaves C older than his father, and "ready". Should `undo` warn? A bird can also be older than its grandparent, if the parent between them has no date.
- **When one chick replaces another, the refusal gives the harmful advice.** It says to count the missing egg with `--lost`, which README.md warns against. The new chick is then "past its band age" on a day when its band fits. Should the refusal mention `loss` too?
