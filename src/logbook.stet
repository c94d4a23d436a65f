// All that the command remembers between runs, which is one JSON file.
import io
import json { Json }
import ./evidence { Evidence }

pub data Logbook { evidence: Evidence }

Logbook is Json { is_saved = true }

pub data Damaged { why: Text }

Damaged is Shown {
  fn text(self) -> Text { "the logbook can't be read: {@why}" }
}

// Saves all of a change or none of it, while other runs wait. Starts the logbook if there's none.
pub fn update<E>(path: Path, change: fn(edit Logbook) fails E) {
  io.update(path, contents => {
    var book = if contents is some(saved) {
      decode(saved)
    } else {
      Logbook { evidence: Evidence() }
    }

    change(edit book)
    json.pretty(json.encode(book)).into_bytes()
  })
}

fn decode(saved: [u8]) -> Logbook {
  json.decode_saved<Logbook>(saved) catch e { fail Damaged { why: "{e}" } }
}
