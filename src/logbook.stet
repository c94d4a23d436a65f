// All that the command remembers between runs, which is one JSON file.
import io
import json { Json }
import ./config { Config }
import ./evidence { Evidence }
import ./rule { Table }

pub data Logbook {
  evidence: Evidence,
  releases: List<Table> = [],    // every table that has shipped, oldest first
  inventory: List<Config> = [],  // laptops that exist, whether or not they have been tested
}

Logbook is Json { is_saved = true }

fn Logbook.new() -> Logbook { Logbook { evidence: Evidence.new() } }

// The configurations that are known to exist, in order. A withdrawn report may have been a typo.
pub fn Logbook.known(self) -> List<Config> {
  var configs = Set.of(@inventory)
  for id, report in @evidence.reports {
    if not @evidence.withdrawals.has(id) { configs.add(report.config) }
  }

  configs.keys().sorted()
}

pub fn Logbook.shipped(self) -> Table { @releases.last() else Table() }

// Returns false if it's the table that's out there already.
pub fn Logbook.record_release(edit self, rule_table: Table) -> Bool {
  if @releases.last() == rule_table { return false }
  @releases.push(rule_table)
  true
}

pub data Damaged { why: Text }

Damaged is Shown {
  fn text(self) -> Text { "the logbook can't be read: {@why}" }
}

pub fn load(path: Path) -> Logbook { decode(io.read(path)) }

// Saves all of a change or none of it, while other runs wait. Starts the logbook if there's none.
// Returns what was saved.
pub fn update<E>(path: Path, change: fn(edit Logbook) fails E) -> Logbook {
  var book = Logbook.new()
  io.update(path, contents => {
    book = if contents is some(saved) { decode(saved) } else { Logbook.new() }
    change(edit book)
    json.pretty(json.encode(book)).into_bytes()
  })

  book
}

fn decode(saved: [u8]) -> Logbook {
  json.decode_saved<Logbook>(saved) catch e { fail Damaged { why: "{e}" } }
}
