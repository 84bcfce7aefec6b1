// songbird: a breeding diary. Each run makes one entry or prints one report.
import cli
import io
import settings
import system
import zone
import ./days { Day, Span }
import ./diary { Diary }
import ./entries { EggId, Entry }
import ./nests { Loss, Pair, next_number }
import ./options { Command, HatchOptions, Options, PairsOptions }
import ./store
import ./views/check_report
import ./views/family_report
import ./views/log
import ./views/nest_report
import ./views/pair_report { Question }
import ./views/receipts
import ./windows

// The only way to change a file is the one that takes turns and survives a power cut.
claim never uses files except [files.read, io.update]
claim never uses io.update except [store.change]

type Session { path: Path, today: Day }

// Returns what to print.
fn Session.run(self, command: Command) -> Text {
  match command {
    :today(given) => check_report.day_checks(@diary(), given.on else @today)
    :species(name, given) => @record(_ => :species(name, given.timings()), may_start: true)
    :bird(band, species, given) => @record(_ => :bird(band, species, given.facts()))
    :update(band, given) => @record(_ => :update(band, given.facts()))
    :reband(from, to, given) => @record(_ => :reband(from, to, given.on else @today))
    :gone(band, given) => @record(_ => :gone(band, given.on else @today))
    :nest(father, mother, given) => @record(
      diary => :nest(next_number(diary.nests), Pair { father, mother }, given.on else @today)
    )
    :visit(nest, given) => @record(_ => :visit(nest, given.visit(@today)))
    :egg(nest, given) => @record(diary => {
      :egg(EggId { nest, egg: next_number(diary.nest(nest).eggs) }, given.on else Span.only(@today))
    })
    :sitting(nest, given) => @record(_ => :sitting(nest, given.on else @today))
    :unhatched(nest, given) => @record(_ => :unhatched(nest, given.on else @today))
    :hatch(nest, egg, given) =>
      @record(diary => hatching(diary, EggId { nest, egg }, given, @today))
    :loss(nest, egg, given) =>
      @record(_ => :loss(EggId { nest, egg }, Loss { day: given.on else @today, why: given.why }))
    :band(nest, egg, band, given) =>
      @record(_ => :band(EggId { nest, egg }, band, given.on else @today))
    :close(nest, given) => @record(_ => :close(nest, given.on else @today))
    :nests(none) => nest_report.all_nests(@diary())
    :nests(some(nest)) => nest_report.one_nest(@diary(), nest)
    :birds => family_report.all_birds(@diary(), @today)
    :tree(band) => family_report.ancestors(@diary().family, band)
    :pairs(PairsOptions { on, species, bird, top }) =>
      pair_report.all_advice(@diary(), Question { day: on else @today, species, bird, top })
    :related(one, other) => pair_report.comparison(@diary(), one, other)
    :limit(limit) => @record(_ => :limit(limit))
    :log => log.all_entries(store.load(@path))
    :undo(number) => receipts.undone(store.change(@path, journal => journal.undo(number)))
  }
}

fn hatching(diary: Diary, id: EggId, given: HatchOptions, today: Day) -> Entry {
  // The chick counts as found, unless the keeper gave the days of its hatching himself.
  claim if succeeds {
    match result {
      :hatch(named, saved) => named == id and given.on == saved and not given.found
      :found(named, saved) => named == id
        and (given.found or given.on is none)
        and saved.last == (given.on?.last else today)
      else => false
    }
  }

  if given.on is some(days) and not given.found { return :hatch(id, days) }
  :found(id, windows.days_until_found(diary, id, given.on?.last else today))
}

fn Session.diary(self) -> Diary { store.load(@path).replay() }

fn Session.record<E>(
  self,
  write: pure fn(Diary) -> Entry fails E,
  may_start: Bool = false,
) -> Text {
  change = store.change(@path, journal => journal.add(@today, write), may_start)
  receipts.added(change, @path)
}

// The keeper's own date. At dawn in Java, it's still yesterday in UTC.
fn local_today() -> Day {
  Day.from_date(zone.local(system.time_zone()).to_local(Clock.now()).date)
}

fn run(given: Options) -> Text {
  path = given.diary?.path() else settings.path("SONGBIRD_DIARY") else "songbird-diary.json"
  Session { path, today: local_today() }.run(given.command)
}

fn report_error(exit_code: u8, message: Str) -> u8 {
  io.report(exit_code, "songbird: {system.unquoted_line(message)}")
}

fn main() -> u8 {
  given = cli.read<Options>("songbird") catch e { return cli.report(e) }
  output = run(given) catch e { return report_error(1, "{e}") }
  io.write_stdout(output) catch e {
    return report_error(3, "the command was carried out, but its output was lost: {e}")
  }

  0
}
