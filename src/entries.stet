// The things that a keeper can write in the diary.
import ./days { Day, DayCount, Span, Wait }
import ./family { Facts }
import ./names { Band, SpeciesName }
import ./nests { Loss, Number, Pair, Visit }

pub data Timings {
  incubation: Wait,  // from when the hen starts sitting on an egg until it hatches
  band_age: Wait,    // the ages at which a band fits, where a chick hatches at age 0
  rest: DayCount,    // from closing a nest until its parents may breed again
  adult_age: DayCount,
}

pub type Percent = Decimal(4)
pub type Limit = Percent where 0 <= it <= 100

pub data EggId { nest: Number, egg: Number }

pub type Entry =
  | species(SpeciesName, Timings)
  | limit(Limit)
  | bird(Band, SpeciesName, Facts)
  | update(Band, Facts)
  | gone(Band, Day)
  | nest(Number, Pair, Day)
  | egg(EggId, Span)
  | sitting(Number, Day)
  | unhatched(Number, Day)
  | hatch(EggId, Span)
  | loss(EggId, Loss)
  | band(EggId, Band, Day)
  | close(Number, Day)
  | found(EggId, Span)  // its saved days, which end with the find (see nests.Chick)
  | visit(Number, Visit)
  | reband(Band, Band, Day)  // the old band, and then the new one

pub spec fn Entry.names(self, band: Band) -> Bool {
  match self {
    :bird(named, _, facts) | :update(named, facts) =>
      named == band or facts.father == band or facts.mother == band
    :gone(named, _) | :band(_, named, _) => named == band
    :nest(_, pair, _) => pair.father == band or pair.mother == band
    :reband(from, to, _) => from == band or to == band
    else => false
  }
}

// The latest day on which the entry says that something happened.
pub fn Entry.last_day(self) -> Day? {
  match self {
    :species(_, _) | :limit(_) => none
    :bird(_, _, facts) | :update(_, facts) => facts.hatched?.last
    :egg(_, days) | :hatch(_, days) | :found(_, days) => days.last
    :loss(_, loss) => loss.day
    :visit(_, visit) => visit.day
    :gone(_, day) | :sitting(_, day) | :unhatched(_, day) | :close(_, day) => day
    :nest(_, _, day) | :band(_, _, day) | :reband(_, _, day) => day
  }
}

pub fn Entry.nest_number(self) -> Number? {
  match self {
    :species(_, _) | :limit(_) => none
    :bird(_, _, _) | :update(_, _) | :gone(_, _) | :reband(_, _, _) => none
    :nest(number, _, _) | :sitting(number, _) | :unhatched(number, _) | :close(number, _) => number
    :visit(number, _) => number
    :egg(id, _) | :hatch(id, _) | :found(id, _) | :loss(id, _) | :band(id, _, _) => id.nest
  }
}
