// The command line. The comments here are the text of --help.
import cli
import ./days { Day, DayCount, Span, Wait }
import ./entries { Limit, Timings }
import ./family { Facts, Sex }
import ./names { Band, SpeciesName }
import ./nests { Count, Number, Visit }

// Follows nests from egg to banded bird, and advises on pairings.
pub data Options {
  diary: cli.File?,  // the diary's file, if it isn't $SONGBIRD_DIARY or ./songbird-diary.json
  command: Command,
}

pub Options is cli.Cli { diary as "--diary FILE", command as "COMMAND" }

pub type Command =
  | today(OnDay)  // print the day's checks
  | species(name: SpeciesName, SpeciesOptions)  // add a species, or replace its timings
  | bird(band: Band, species: SpeciesName, BirdOptions)  // add a bought bird, or an ancestor
  | update(band: Band, BirdOptions)  // add or correct a bird's sex, age or parents
  | reband(old: Band, new: Band, OnDay)  // replace a bird's band; it keeps its history
  | gone(band: Band, OnDay)  // a bird died, was sold or was never yours
  | nest(father: Band, mother: Band, OnDay)  // open a nest for a pair
  | visit(nest: Number, VisitOptions)  // you counted a nest's eggs and chicks
  | egg(nest: Number, OnDays)  // an egg was laid
  | sitting(nest: Number, OnDay)  // the hen started to incubate
  | unhatched(nest: Number, OnDay)  // the nest's remaining eggs hadn't hatched yet
  | hatch(nest: Number, egg: Number, HatchOptions)  // you found a chick, or know when it hatched
  | loss(nest: Number, egg: Number, LossOptions)  // an egg failed, or its unbanded chick died
  | band(nest: Number, egg: Number, band: Band, OnDay)  // band a chick, and add it to the tree
  | close(nest: Number, OnDay)  // the nest is over, and its parents start to rest
  | nests(nest: Number?)  // list the nests, or show one with its windows
  | birds  // list the birds
  | tree(band: Band)  // show a bird's ancestors
  | pairs(PairsOptions)  // rank future pairs by relatedness and time rested
  | related(band: Band, other: Band)  // show how closely two birds are related
  | limit(percent: Limit)  // set the relatedness limit, which starts at 12.5
  | log  // list every entry, with its number
  | undo(entry: Number)  // strike out a mistaken entry

pub data SpeciesOptions {
  incubation: Wait,  // days from sitting to hatching, such as 11-14
  band: Wait,        // ages at which the band fits, such as 5-7 (a chick hatches at age 0)
  rest: DayCount,    // days that parents rest after a nest is closed
  adult: DayCount,   // age in days at which a bird may breed
}

SpeciesOptions is cli.Cli {
  incubation as "--incubation DAYS",
  band as "--band DAYS",
  rest as "--rest DAYS",
  adult as "--adult DAYS"
}

pub fn SpeciesOptions.timings(self) -> Timings {
  Timings { incubation: @incubation, band_age: @band, rest: @rest, adult_age: @adult }
}

pub data BirdOptions {
  sex: Sex?,
  hatched: Span?,  // a date, or FIRST..LAST
  father: Band?,
  mother: Band?,
}

BirdOptions is cli.Cli {
  sex as "--sex", hatched as "--hatched DATE", father as "--father BAND", mother as "--mother BAND"
}

pub fn BirdOptions.facts(self) -> Facts {
  Facts { sex: @sex, hatched: @hatched, father: @father, mother: @mother }
}

pub data OnDay {
  on: Day?,  // the date, if it isn't today
}

OnDay is cli.Cli { on as "--on DATE" }

pub data OnDays {
  on: Span?,  // the date, if it isn't today, or FIRST..LAST if you aren't sure
}

OnDays is cli.Cli { on as "--on DATE" }

pub data VisitOptions {
  eggs: Count = 0,    // whole eggs
  chicks: Count = 0,  // living chicks that have no band
  lost: Count = 0,    // eggs that are newly missing, or that you threw out
  on: Day?,           // the date, if it isn't today
}

VisitOptions is cli.Cli {
  eggs as "--eggs N", chicks as "--chicks N", lost as "--lost N", on as "--on DATE"
}

pub fn VisitOptions.visit(self, today: Day) -> Visit {
  Visit { day: @on else today, eggs: @eggs, chicks: @chicks, lost: @lost }
}

pub data HatchOptions {
  on: Span?,    // the day that you know it hatched, or FIRST..LAST; omit it if you found it today
  found: Bool,  // --on is only the day that you found the chick, which may have hatched earlier
} where not (found and on is some(days) and days.first != days.last), "--found takes a single date"

HatchOptions is cli.Cli { on as "--on DATE" }

pub data LossOptions {
  on: Day?,    // the date, if it isn't today
  why: Text?,  // such as infertile or broken
}

LossOptions is cli.Cli { on as "--on DATE" }

pub data PairsOptions {
  on: Day?,               // the date of the pairing, if it isn't today
  species: SpeciesName?,  // only this species
  bird: Band?,            // only this bird's pairs
  top: Rows = 10,         // how many pairs to show in each list
} where species is none or bird is none, "give --species or --bird, but not both"

pub type Rows = Size where it >= 1

PairsOptions is cli.Cli {
  on as "--on DATE", species as "--species NAME", bird as "--bird BAND"
}
