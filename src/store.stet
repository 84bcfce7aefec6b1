// The diary's file.
import io
import json
import ./journal { Change, Journal, keeps_entries }

pub type StoreError = no_diary(Text) | unreadable(Text)

pub StoreError is Shown {
  fn text(self) -> Text {
    match self {
      :no_diary(path) => "there's no diary at {path}; the species command starts one"
      :unreadable(reason) => "the diary can't be read: {reason}"
    }
  }
}

// A missing file is an error, or a run in the wrong folder would say that there's nothing to check.
pub fn load(path: Path) -> Journal {
  saved = io.read(path) catch io.Error { reason: :missing, .. } {
    fail StoreError.no_diary("{path}")
  }

  decode(saved)
}

// Saves the whole change or none of it, while other runs wait.
pub fn change<E>(
  path: Path,
  make_change: pure fn(edit Journal) -> Change fails E,
  may_start: Bool = false,
) -> Change {
  var made: Change? = none
  io.update(path, contents => {
    if contents is none and not may_start { fail StoreError.no_diary("{path}") }
    var journal = if contents is some(saved) { decode(saved) } else { Journal.new() }
    made = change_journal(edit journal, make_change)
    "{json.pretty(json.encode(journal))}\n".into_bytes()
  })

  made else panic("an update that succeeds has run its closure")
}

fn change_journal<E>(
  edit journal: Journal,
  make_change: pure fn(edit Journal) -> Change fails E,
) -> Change {
  // No command saves a journal that lacks an entry of the one that it loaded.
  claim keeps_entries(old journal, journal)

  make_change(edit journal)
}

fn decode(saved: [u8]) -> Journal {
  json.decode_saved<Journal>(saved) catch e { fail StoreError.unreadable("{e}") }
}
