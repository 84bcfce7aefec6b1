// songbird: a breeding diary. Each run makes one entry or prints one report.
import cli
import io
import settings
import system
import zone
import ./days { Day }
import ./diary { Diary }
import ./entries { Entry }
import ./options { Command, Options }
import ./store
import ./views/log

type Session { path: Path, today: Day }

// Returns what to print.
fn Session.run(self, command: Command) -> Text {
  match command {
    :species(name, given) => @record(_ => :species(name, given.timings()))
    :bird(band, species, given) => @record(_ => :bird(band, species, given.facts()))
    :update(band, given) => @record(_ => :update(band, given.facts()))
    :gone(band, given) => @record(_ => :gone(band, given.on else @today))
    :limit(limit) => @record(_ => :limit(limit))
    :log => log.all_entries(store.load(@path))
    :undo(number) => {
      change = store.change(@path, journal => journal.undo(number))
      "Undid entry {number}: {log.describe(change.entry)}\n"
    }
  }
}

fn Session.record<E>(self, write: pure fn(Diary) -> Entry fails E) -> Text {
  change = store.change(@path, journal => journal.add(@today, write))
  "Entry {change.number}: {log.describe(change.entry)}\n"
}

// The keeper's own date. At dawn in Java, it's still yesterday in UTC.
fn local_today() -> Day {
  Day.from_date(zone.local(system.time_zone()).to_local(Clock.now()).date)
}

fn run(given: Options) -> Text {
  path = given.diary?.path() else settings.path("SONGBIRD_DIARY") else "songbird-diary.json"
  Session { path, today: local_today() }.run(given.command)
}

fn report_error(exit_code: u8, message: Str) -> u8 {
  io.report(exit_code, "songbird: {system.unquoted_line(message)}")
}

fn main() -> u8 {
  given = cli.read<Options>("songbird") catch e { return cli.report(e) }
  output = run(given) catch e { return report_error(1, "{e}") }
  io.write_stdout(output) catch e {
    return report_error(3, "the command was carried out, but its output was lost: {e}")
  }

  0
}
