# Reviews
Bugs 1, 2 and 4 below are fixed, and so are the second review's first two questions. The owner settled the other questions as the program stands. Bug 3 is still there.

## 2027-01-08, of 7f5e664
Tried on the built program, with nothing wrong found:
- 900 random nests with known hatch days, kept by visits when told. No band day was missed, and each chick had a sure day.
- 50 random family trees, entered out of order and rebanded. The recommended pairs matched a separate model's.
- 45,000 random commands, to make or undo an entry. None panicked, or left a diary that wouldn't open.
- Rebands and their undos, odd bands and reasons, the years 0000 and 9999, and time zones.
- A diary that's cut short, empty, doubled, piped in or behind a symbolic link, other JSON in its place, and 65 commands at once.
- 12,400 birds. README.md's times hold. With 4,000 ready to breed, `pairs` takes 7 s and 1.1 GB.

### Bugs, worst first
Each example starts from a new diary with these three entries:

    songbird species m --incubation 11-15 --band 5-7 --rest 30 --adult 300
    songbird bird A m --sex male
    songbird bird B m --sex female

**1. A sitting that starts after a chick has hatched is accepted, and can cost another chick its band.**

    songbird nest A B --on 2026-11-01
    songbird egg 1 --on 2026-11-02
    songbird hatch 1 1 --on 2026-11-10            # this pair can hatch in 8 days
    songbird band 1 1 C --on 2026-11-16
    songbird nest A B --on 2026-12-10
    songbird egg 2 --on 2026-12-12
    songbird sitting 1 --on 2026-12-12            # a slip for nest 2
    songbird hatch 2 1 --found --on 2026-12-25
    songbird today --on 2026-12-27

- Right: refuse the sitting, since nest 1's only egg hatched a month before. NOTES.md says that a record is refused if it "contradicts its nest's other records". `today` should say "BAND NOW, tomorrow may be too late; band may fit 2026-12-25..2027-01-01", as it does without that entry (rule 1).
- Seen: the sitting is saved without a warning, and the pair's early hatching no longer counts. On the 25th, 26th and 27th, `today` says "too young to band; band fits 2026-12-30". A chick as quick as its sibling can only be banded on those three days.
- The other order is accepted too: a `hatch` that's dated weeks before its nest's recorded sitting.

**2. A found chick keeps the days that a mistake gave it, after the mistake is undone or corrected.**

    songbird nest A B --on 2026-12-10
    songbird egg 1 --on 2026-12-12
    songbird egg 1 --on 2026-12-13
    songbird hatch 1 1 --on 2026-12-14            # entry 7, a slip for the 24th
    songbird hatch 1 2 --found --on 2026-12-25
    songbird undo 7
    songbird hatch 1 1 --on 2026-12-24
    songbird today --on 2026-12-25

- Right: chick 2 hatched on the 24th or 25th, so it's "too young to band; band fits 2026-12-30..2026-12-31". That's what is printed if entry 7 was never made, and README.md says that undone entries have no effect.
- Seen: "BAND NOW, tomorrow may be too late; band may fit 2026-12-18..2027-01-01", for a chick that's at most a day old. It has no sure day, and joins the family tree as hatched 2026-12-13..2026-12-25. `log` says only "found hatched on 2026-12-25", so no standing entry shows why.
- The same happens if a chick is found while its species is mistyped as `--incubation 1-15`. Entering 11-15 changes nothing, though NOTES.md says that new timings "apply to its existing nests and birds too". Undoing the mistyped entry mends a visit's chick, but not one entered by `hatch`.

**3. A chick's loss is refused as before its hatching, on a day when the diary says that it may have hatched.**

    songbird nest A B --on 2026-12-01
    songbird egg 1 --on 2026-12-02
    songbird egg 1 --on 2026-12-02
    songbird hatch 1 1 --found --on 2026-12-14
    songbird hatch 1 2 --on 2026-12-11            # egg 1 is now shown as hatched 2026-12-10..2026-12-14
    songbird loss 1 1 --on 2026-12-12

- Right: accept it, as for a chick found dead, since it contradicts no record. It's accepted if the two hatchings are entered the other way round, and README.md says that their order makes no difference.
- Seen: exit 1, "that's before the chick hatched (2026-12-13)".

### For the owner to decide
Each of these follows a written rule, and could still hurt a keeper.
- **Eggs that are there when a nest is opened count as laid that day.** After `nest` and `visit --eggs 3` on 2026-12-10, the diary says "Visit again by 2026-12-23". If the eggs were 10 days old, their chicks may be past band age by then, yet it promises "band fits 2026-12-28". Should it warn, or ask for an earlier opening?
- **Mending a mistyped band with `reband` uses up that number.** After `reband JV-14 JV-13`, the bird that really wears JV-14 can't be entered. Should a replaced band be free again, or README.md say to use `undo` for a typo?
- **A wrong parent can't be made unknown again** by `update`. If it came with the `bird` entry, that has to be undone, after all of the bird's nests. Until then its ancestry is shown as known. Should there be a way to say "unknown"?
- **An undo can add a clash without a word.** C was entered as hatched in 2024, corrected to 2026-12-01, and given a father hatched in 2025. Undoing the correction leaves C older than his father, and "ready". Should `undo` warn? A bird can also be older than its grandparent, if the parent between them has no date.
- **When one chick replaces another, the refusal gives the harmful advice.** It says to count the missing egg with `--lost`, which README.md warns against. The new chick is then "past its band age" on a day when its band fits. Should the refusal mention `loss` too?

## 2027-01-08, second review, of 0912fe1
The code hasn't changed, so the bugs above still stand. Tried on the built program, with nothing new found:
- 1,200 random nests with known hatch days, three to a pair, kept by a mix of `egg`, `sitting`, `unhatched`, `hatch` and `visit`. With each egg entered in its turn, no true entry was refused, no recorded chick's band day was missed, and each sure day was right.
- 2,700 undos, each compared with a diary that never had the entry. The only differences were eggs' numbers, and bug 2 above, which an undone `sitting` also shows.
- 6,000 species' names in odd Unicode, and odd limits, numbers, ranges and options.
- 300 saves with a kill at a random moment, a limit on file size, full or closed output, a private file's mode, and a diary with a byte order mark, CRLF or an unknown field.
- One pair with 1,000 nests: `today` takes 0.6 s. With every bird's parents given by `update`, it takes 0.1 s for 2,000 birds, and 5 s for 12,400.

Each example starts from the same three entries as above.

### Bug
**4. Correcting an egg's date silently drops its sightings, and its chick loses its sure day.**

    songbird nest A B --on 2026-12-01
    songbird egg 1 --on 2026-12-02
    songbird egg 1 --on 2026-12-04                # entry 6, a slip for the 3rd
    songbird unhatched 1 --on 2026-12-17          # both eggs are whole
    songbird undo 6
    songbird egg 1 --on 2026-12-03
    songbird hatch 1 2 --found --on 2026-12-18
    songbird today --on 2026-12-21

- Right: the nest had only eggs on the 17th, so the chick is 3 or 4 days old, and "too young to band; band fits 2026-12-23..2026-12-24". That's what is printed if the date was right from the start. NOTES.md dates a find from when its egg "was last seen whole". Refusing the undo until the `unhatched` is undone would do too, as it is for a hatching, and ahead of a visit.
- Seen: no refusal or warning, and `log` still has "eggs still unhatched on 2026-12-17". Yet the chick is "hatched 2026-12-14..2026-12-18", and `today` says "BAND NOW, tomorrow may be too late; band may fit 2026-12-19..2026-12-25".
- The same line is printed with no undo, if the `unhatched` for the 17th is only entered after that find. If both chicks have been found by then, it's refused, with "no incubating egg in that nest had been laid by then", though it contradicts no record.

### For the owner to decide
Each of these follows a ticket, a written rule or a claim, and could still hurt a keeper. The worst is first.
- **True entries can cost a band, if an `egg` comes before the visit that first counts older eggs.** Open a nest on 2026-12-01. On the 5th, enter that morning's `egg`, and then `visit --eggs 4`. All four count as laid on the 5th, as the ticket on visits asks, and you're told to visit by the 18th. An egg from the 2nd can hatch on the 13th, and be banded only on the 18th to 20th. After `visit --chicks 4` on the 18th, `today` says "Nothing to check" on all three days, against rules 1 and 12. Should a visit's new eggs date from its previous visit, or else the opening?
- **Hatch days that you give are cut short without a warning.** After `unhatched` on 2026-12-15, `hatch --on 2026-12-12..2026-12-15` gives a chick that hatched on the 15th, and is "too young to band" on the 19th. So README.md's advice for a chick that looks older does nothing if the chick was overlooked, or if `unhatched` was typed first for the remaining egg. A claim asks for this, but `log` shows the whole range, and NOTES.md says that such a hatching "keeps those days". Should the receipt name the entry to undo?
- **A mistyped year can still make a nestling an adult.** C was banded from an egg laid on 2026-12-02, and his parents have no hatch dates. `update C --sex male --hatched 2025-12-14` is accepted, and `pairs` recommends him at under four weeks old. Should hatching before one's own egg be a clash?
- **A `sitting` that's entered late, without its real date, teaches an impossible timing.** With visits that count eggs on 2026-12-02 and 05, `sitting` on the 12th and a chick on the 14th, the diary is "Expecting 1-3 days of incubation". The chick's band "may fit 2026-12-10..2026-12-21". Should a hatching so far from its species' timing draw a warning?
- **A wrongly sexed bird stays recommended.** A nest with no chicks may be how you learn that a cock is a hen. But `update --sex` is then refused ("recorded as a parent"), even if the nest had no egg, and `pairs` offers the same two again. The only ways out are to undo the nest or call the bird gone. Should a nest without chicks allow the correction?
