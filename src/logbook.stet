// All that the command remembers between runs, which is one JSON file.
import io
import json { Json }
import system
import ./config { Config }
import ./evidence { Evidence, keeps_evidence }
import ./rule { Table }

pub data Logbook {
  evidence: Evidence,
  releases: List<Table> = [],    // every table that has shipped, oldest first
  inventory: List<Config> = [],  // laptops that exist, whether or not they have been tested
}

Logbook is Json { is_saved = true }

fn Logbook.new() -> Logbook { Logbook { evidence: Evidence.new() } }

// Whether the inventory or a standing report names it. A withdrawn report may have been a typo.
pub spec fn is_known(book: Logbook, config: Config) -> Bool {
  book.inventory.has(config) or any id, report in book.evidence.reports {
    report.config == config and not book.evidence.withdrawals.has(id)
  }
}

// The configurations that are known to exist, in order.
pub fn Logbook.known(self) -> List<Config> {
  claim every config: Config { result.has(config) == is_known(self, config) }
  claim result.all_distinct(config => config)

  var configs = Set.of(@inventory)
  for id, report in @evidence.reports {
    invariant every config in configs { is_known(self, config) }
    invariant every config in @inventory { configs.has(config) }
    invariant every done, earlier in @evidence.reports {
      _rest.has(done) or @evidence.withdrawals.has(done) or configs.has(earlier.config)
    }

    if not @evidence.withdrawals.has(id) { configs.add(report.config) }
  }

  configs.keys().sorted()
}

// Whether the inventory or any report names it, even one that was withdrawn, or did before a
// correction.
pub spec fn is_mentioned(book: Logbook, config: Config) -> Bool {
  book.inventory.has(config)
    or (any _, report in book.evidence.reports { report.config == config })
    or any _, earlier in book.evidence.superseded { earlier.has(config) }
}

// The configurations to list if their treatment would change, in order.
pub fn Logbook.mentioned(self) -> List<Config> {
  claim every config: Config { result.has(config) == is_mentioned(self, config) }
  claim result.all_distinct(config => config)

  var configs = Set.of(@inventory)
  for _, report in @evidence.reports {
    invariant every config in configs { is_mentioned(self, config) }
    invariant every config in @inventory { configs.has(config) }
    invariant every done, earlier in @evidence.reports {
      _rest.has(done) or configs.has(earlier.config)
    }

    configs.add(report.config)
  }

  for _, earlier in @evidence.superseded {
    invariant every config in configs { is_mentioned(self, config) }
    invariant every config in @inventory { configs.has(config) }
    invariant every _, report in @evidence.reports { configs.has(report.config) }
    invariant every done, named in @evidence.superseded {
      _rest.has(done) or every config in named { configs.has(config) }
    }

    configs.extend(earlier)
  }

  configs.keys().sorted()
}

// The table that's in the field.
pub fn Logbook.shipped(self) -> Table {
  claim if @releases.is_empty() {
    result.is_empty()
  } else {
    result == @releases[@releases.size - 1]
  }

  @releases.last() else Table()
}

// Returns false if it's the table that's out there already.
pub fn Logbook.record_release(edit self, rule_table: Table) -> Bool {
  claim @shipped() == rule_table
  claim result == ((old @releases).is_empty() or (old self).shipped() != rule_table)
  claim @releases == if result { old @releases + [rule_table] } else { old @releases }
  claim identical(self, Logbook { ..old self, releases: @releases })

  if @releases.last() == rule_table { return false }
  @releases.push(rule_table)
  true
}

pub data Damaged { why: Text }

Damaged is Shown {
  fn text(self) -> Text { "the logbook can't be read: {@why}" }
}

// Where a logbook is kept. `name` is as the person gave it, which isn't always how a Path prints.
pub data Location { path: Path, name: Text }

pub fn load(location: Location) -> Logbook { decode(io.read(location.path)) }

// What an update does when there's no logbook. Starting one is announced on standard error, since
// it may mean that the folder is wrong.
pub type IfMissing = start | refuse

// Saves all of a change or none of it, while other runs wait. Returns what was saved.
pub fn update<E>(
  location: Location,
  if_missing: IfMissing,
  change: fn(edit Logbook) fails E,
) -> Logbook {
  path = location.path

  // In a folder that can't be written, `io.update` would say only that access is denied.
  if if_missing == :refuse { _ = io.open(path) }

  var book = Logbook.new(), was_missing = false
  io.update(path, contents => {
    was_missing = contents is none
    if was_missing and if_missing == :refuse { fail io.error(path, :missing) }
    book = decode_or_start(contents)
    change(edit book)
    encode(book)
  })

  if was_missing {
    name = system.unquoted_line(location.name)
    Log.line("quirks: Started a new logbook, {name}. It has no earlier reports.")
  }

  book
}

// Only the inventory is ever replaced.
pub spec fn keeps_history(was: Logbook, now: Logbook) -> Bool {
  keeps_evidence(was.evidence, now.evidence) and was.releases.is_prefix_of(now.releases)
}

fn decode_or_start(contents: [u8]?) -> Logbook {
  if contents is some(saved) { decode(saved) } else { Logbook.new() }
}

fn encode(book: Logbook) -> List<u8> { json.pretty(json.encode(book)).into_bytes() }

fn decode(saved: [u8]) -> Logbook {
  json.decode_saved<Logbook>(saved) catch e { fail Damaged { why: "{e}" } }
}
