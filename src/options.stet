// The command line. The comments here are the text of --help.
import cli
import ./days { Day, DayCount, Span, Wait }
import ./entries { Limit, Timings }
import ./family { Facts, Sex }
import ./names { Band, SpeciesName }
import ./nests { Number }

// Follows nests from egg to banded bird, and advises on pairings.
pub data Options {
  diary: cli.File?,  // the diary's file, if it isn't $SONGBIRD_DIARY or ./songbird-diary.json
  command: Command,
}

pub Options is cli.Cli { diary as "--diary FILE", command as "COMMAND" }

pub type Command =
  | species(name: SpeciesName, SpeciesOptions)  // add a species, or replace its timings
  | bird(band: Band, species: SpeciesName, BirdOptions)  // add a bought bird, or an ancestor
  | update(band: Band, BirdOptions)  // record what you've learned about a bird
  | gone(band: Band, OnDay)  // a bird died, was sold or was never yours
  | limit(percent: Limit)  // set the relatedness limit, which starts at 12.5
  | log  // list every entry, with its number
  | undo(entry: Number)  // strike out a mistaken entry

pub data SpeciesOptions {
  incubation: Wait,  // days from sitting to hatching, such as 11-14
  band: Wait,        // ages at which the band fits, such as 5-7 (a chick hatches at age 0)
  rest: DayCount,    // days that parents rest after a nest is closed
  adult: DayCount,   // age in days at which a bird may breed
}

SpeciesOptions is cli.Cli {
  incubation as "--incubation DAYS",
  band as "--band DAYS",
  rest as "--rest DAYS",
  adult as "--adult DAYS"
}

pub fn SpeciesOptions.timings(self) -> Timings {
  Timings { incubation: @incubation, band_age: @band, rest: @rest, adult_age: @adult }
}

pub data BirdOptions {
  sex: Sex?,
  hatched: Span?,  // a date, or FIRST..LAST
  father: Band?,
  mother: Band?,
}

BirdOptions is cli.Cli {
  sex as "--sex", hatched as "--hatched DATE", father as "--father BAND", mother as "--mother BAND"
}

pub fn BirdOptions.facts(self) -> Facts {
  Facts { sex: @sex, hatched: @hatched, father: @father, mother: @mother }
}

pub data OnDay {
  on: Day?,  // the date, if it isn't today
}

OnDay is cli.Cli { on as "--on DATE" }
