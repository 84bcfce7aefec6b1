// Dates of birds and their nests that can't both be true.
import ./days { Day, Span }
import ./diary { Diary }
import ./entries { Entry }
import ./names { Band }
import ./nests { Number }

pub data Hatched { bird: Band, days: Span }
pub data Opened { nest: Number, day: Day }
pub data Gone { bird: Band, day: Day }

pub type Clash =
  | as_old_as_parent(child: Hatched, parent: Hatched)
  | nest_before_hatching(Opened, Hatched)
  | gone_before_hatching(Gone, Hatched)
  | gone_before_nest(Gone, Opened)

// Whether the diary has both records, and no days in them would do.
pub spec fn Clash.is_in(self, diary: Diary) -> Bool {
  match self {
    :as_old_as_parent(child, parent) => child.is_in(diary)
      and parent.is_in(diary)
      and diary.family.birds.get(child.bird) is some(bird)
      and (bird.facts.father == parent.bird or bird.facts.mother == parent.bird)
      and child.days.last <= parent.days.first
    :nest_before_hatching(opened, hatched) => opened.is_for(hatched.bird, diary)
      and hatched.is_in(diary)
      and opened.day < hatched.days.first
    :gone_before_hatching(gone, hatched) => gone.is_in(diary)
      and hatched.is_in(diary)
      and gone.bird == hatched.bird
      and gone.day < hatched.days.first
    :gone_before_nest(gone, opened) =>
      gone.is_in(diary) and opened.is_for(gone.bird, diary) and gone.day < opened.day
  }
}

spec fn Hatched.is_in(self, diary: Diary) -> Bool {
  diary.family.birds.get(@bird) is some(bird) and bird.facts.hatched == @days
}

spec fn Gone.is_in(self, diary: Diary) -> Bool {
  diary.family.birds.get(@bird) is some(bird) and bird.gone == @day
}

spec fn Opened.is_for(self, bird: Band, diary: Diary) -> Bool {
  diary.nests.get(@nest) is some(nest)
    and nest.opened == @day
    and (nest.pair.father == bird or nest.pair.mother == bird)
}

// Whether the entry itself gives one of the two dates, or names the parent.
pub spec fn Clash.is_from(self, entry: Entry) -> Bool {
  match self {
    :as_old_as_parent(child, parent) => child.is_from(entry)
      or parent.is_from(entry)
      or (entry is :bird(band, _, given) | :update(band, given)
        and band == child.bird
        and (given.father == parent.bird or given.mother == parent.bird))
    :nest_before_hatching(opened, hatched) => opened.is_from(entry) or hatched.is_from(entry)
    :gone_before_hatching(gone, hatched) => gone.is_from(entry) or hatched.is_from(entry)
    :gone_before_nest(gone, opened) => gone.is_from(entry) or opened.is_from(entry)
  }
}

spec fn Hatched.is_from(self, entry: Entry) -> Bool {
  entry is :bird(band, _, given) | :update(band, given) and band == @bird and given.hatched == @days
}

spec fn Gone.is_from(self, entry: Entry) -> Bool { entry == :gone(@bird, @day) }

spec fn Opened.is_from(self, entry: Entry) -> Bool {
  entry is :nest(number, _, day) and number == @nest and day == @day
}
