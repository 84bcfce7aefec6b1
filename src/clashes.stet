// Dates of birds and their nests that can't both be true.
import ./days { Day, Span }
import ./diary { Diary, is_rebanded }
import ./entries { Entry }
import ./family { Facts }
import ./names { Band }
import ./nests { Number }

pub data Hatched { bird: Band, days: Span }
pub data Opened { nest: Number, day: Day }
pub data Gone { bird: Band, day: Day }

pub type Clash =
  | as_old_as_parent(child: Hatched, parent: Hatched)
  | nest_before_hatching(Opened, Hatched)
  | gone_before_hatching(Gone, Hatched)
  | gone_before_nest(Gone, Opened)

pub Clash is Shown {
  fn text(self) -> Text {
    match self {
      :as_old_as_parent(child, parent) => "{child.bird} (hatched {child.days}) must be younger "
        + "than its parent {parent.bird} (hatched {parent.days})"
      :nest_before_hatching(opened, hatched) => "nest {opened.nest} can't be opened ({opened.day}) "
        + "before {hatched.bird} hatched ({hatched.days})"
      :gone_before_hatching(gone, hatched) =>
        "{gone.bird} can't be gone ({gone.day}) before it hatched ({hatched.days})"
      :gone_before_nest(gone, opened) => "{gone.bird} can't be gone ({gone.day}) "
        + "before its nest {opened.nest} was opened ({opened.day})"
    }
  }
}

// Whether the diary has both records, and no days in them would do.
pub spec fn Clash.is_in(self, diary: Diary) -> Bool {
  match self {
    :as_old_as_parent(child, parent) => child.is_in(diary)
      and parent.is_in(diary)
      and diary.family.birds.get(child.bird) is some(bird)
      and (bird.facts.father == parent.bird or bird.facts.mother == parent.bird)
      and child.days.last <= parent.days.first
    :nest_before_hatching(opened, hatched) => opened.is_for(hatched.bird, diary)
      and hatched.is_in(diary)
      and opened.day < hatched.days.first
    :gone_before_hatching(gone, hatched) => gone.is_in(diary)
      and hatched.is_in(diary)
      and gone.bird == hatched.bird
      and gone.day < hatched.days.first
    :gone_before_nest(gone, opened) =>
      gone.is_in(diary) and opened.is_for(gone.bird, diary) and gone.day < opened.day
  }
}

spec fn Hatched.is_in(self, diary: Diary) -> Bool {
  diary.family.birds.get(@bird) is some(bird) and bird.facts.hatched == @days
}

spec fn Gone.is_in(self, diary: Diary) -> Bool {
  diary.family.birds.get(@bird) is some(bird) and bird.gone == @day
}

spec fn Opened.is_for(self, bird: Band, diary: Diary) -> Bool {
  diary.nests.get(@nest) is some(nest)
    and nest.opened == @day
    and (nest.pair.father == bird or nest.pair.mother == bird)
}

pub spec fn Clash.rebanded(self, from: Band, to: Band) -> Clash {
  match self {
    :as_old_as_parent(child, parent) =>
      :as_old_as_parent(child.rebanded(from, to), parent.rebanded(from, to))
    :nest_before_hatching(opened, hatched) =>
      :nest_before_hatching(opened, hatched.rebanded(from, to))
    :gone_before_hatching(gone, hatched) =>
      :gone_before_hatching(gone.rebanded(from, to), hatched.rebanded(from, to))
    :gone_before_nest(gone, opened) => :gone_before_nest(gone.rebanded(from, to), opened)
  }
}

spec fn Hatched.rebanded(self, from: Band, to: Band) -> Hatched {
  Hatched { ..self, bird: @bird.rebanded(from, to) }
}

spec fn Gone.rebanded(self, from: Band, to: Band) -> Gone {
  Gone { ..self, bird: @bird.rebanded(from, to) }
}

// Any clash that's there after a reband was there before it, under the old band.
pub proof fn rebanding_adds_none(before: Diary, after: Diary, from: Band, to: Band) {
  require is_rebanded(before, after, from, to)
  claim every clash: Clash {
    if clash.is_in(after) { clash.rebanded(to, from).is_in(before) }
  }
}

// Whether the entry itself gives one of the two dates, or names the parent.
pub spec fn Clash.is_from(self, entry: Entry) -> Bool {
  match self {
    :as_old_as_parent(child, parent) => child.is_from(entry)
      or parent.is_from(entry)
      or (entry is :bird(band, _, given) | :update(band, given)
        and band == child.bird
        and (given.father == parent.bird or given.mother == parent.bird))
    :nest_before_hatching(opened, hatched) => opened.is_from(entry) or hatched.is_from(entry)
    :gone_before_hatching(gone, hatched) => gone.is_from(entry) or hatched.is_from(entry)
    :gone_before_nest(gone, opened) => gone.is_from(entry) or opened.is_from(entry)
  }
}

spec fn Hatched.is_from(self, entry: Entry) -> Bool {
  entry is :bird(band, _, given) | :update(band, given) and band == @bird and given.hatched == @days
}

spec fn Gone.is_from(self, entry: Entry) -> Bool { entry == :gone(@bird, @day) }

spec fn Opened.is_from(self, entry: Entry) -> Bool {
  entry is :nest(number, _, day) and number == @nest and day == @day
}

// Fails if the entry's own dates or parents clash, in a diary that it has just been applied to.
pub fn check(diary: Diary, entry: Entry) {
  proved require diary.shows(entry)
  proved require if entry is :bird(named, _, facts) | :update(named, facts) {
    diary.family.birds.get(named) is some(bird)
      and (facts.hatched is none or facts.hatched == bird.facts.hatched)
      and (facts.father is none or facts.father == bird.facts.father)
      and (facts.mother is none or facts.mother == bird.facts.mother)
  }

  // A refusal names two records that really clash, and this entry is part of that clash.
  claim if fails Clash(named) { named.is_in(diary) and named.is_from(entry) }

  // It misses none, but for a nest of a bird that has gone, which Diary.apply refuses.
  claim every clash: Clash {
    if succeeds and clash.is_in(diary) and clash.is_from(entry) {
      entry is :nest(_, _, _) and clash is :gone_before_nest(_, _)
    }
  }

  match entry {
    :bird(band, _, given) | :update(band, given) => check_facts(diary, band, given)
    :gone(band, day) => {
      gone = Gone { bird: band, day }
      check_going(diary, gone)
      for opened in nests_of(diary, band) {
        if day < opened.day { fail Clash.gone_before_nest(gone, opened) }
      }
    }
    :nest(nest, pair, day) => for band in [pair.father, pair.mother] {
      check_nesting(diary, band, Opened { nest, day })
    }
    // The chick is wearing its band, whatever is on record of its parents.
    :band(_, _, _) => {}
    :species(_, _) | :limit(_) | :egg(_, _) | :sitting(_, _) | :unhatched(_, _) => {}
    :hatch(_, _) | :found(_, _) | :loss(_, _) | :close(_, _) | :visit(_, _) => {}
    :reband(_, _, _) => {}  // Its date is only for the log.
  }
}

fn check_facts(diary: Diary, band: Band, given: Facts) {
  claim every clash: Clash {
    if succeeds and clash.is_in(diary) { not clash.is_from(:update(band, given)) }
  }

  if given.hatched is none {
    for parent in given.parents() { check_younger(diary, band, parent) }
    return
  }

  bird = diary.family.member(band)
  for parent in bird.facts.parents() { check_younger(diary, band, parent) }
  for child, other in diary.family.birds {
    if other.facts.father == band or other.facts.mother == band {
      check_younger(diary, child, band)
    }
  }

  for opened in nests_of(diary, band) { check_nesting(diary, band, opened) }
  if bird.gone is some(day) { check_going(diary, Gone { bird: band, day }) }
}

fn check_younger(diary: Diary, child: Band, parent: Band) {
  (some(younger), some(older)) = (hatching_of(diary, child), hatching_of(diary, parent)) else return
  if younger.days.last <= older.days.first { fail Clash.as_old_as_parent(younger, older) }
}

fn check_nesting(diary: Diary, band: Band, opened: Opened) {
  hatched = hatching_of(diary, band) else return
  if opened.day < hatched.days.first { fail Clash.nest_before_hatching(opened, hatched) }
}

fn check_going(diary: Diary, gone: Gone) {
  hatched = hatching_of(diary, gone.bird) else return
  if gone.day < hatched.days.first { fail Clash.gone_before_hatching(gone, hatched) }
}

fn hatching_of(diary: Diary, bird: Band) -> Hatched? {
  Hatched { bird, days: try diary.family.member(bird).facts.hatched }
}

fn nests_of(diary: Diary, band: Band) -> List<Opened> {
  claim every opened: Opened { result.has(opened) == opened.is_for(band, diary) }

  diary.nests.filter_map((number, nest) => {
    if nest.pair.has(band) { some(Opened { nest: number, day: nest.opened }) } else { none }
  })
}
