// Short ways to write values in tests.
import ./config { Config, Name, Revision }
import ./evidence { Correction, Evidence, Outcome, Report }
import ./rule { Hardware, Region, Rule, Span }

pub fn name(text: Str) -> Name { Name.read(text) else panic("that's not a name") }

pub fn revision(text: Str) -> Revision { Revision.read(text) else panic("that's not a revision") }

// Reads "MODEL PANEL BOARD FIRMWARE".
pub fn laptop(text: Str) -> Config {
  [model, panel, board, firmware] = text.words().list() else panic("that's not four words")
  Config {
    model: name(model),
    panel: name(panel),
    board: name(board),
    firmware: revision(firmware),
  }
}

// A report on the workaround "psr".
pub fn report(outcome: Outcome, config: Str) -> Report {
  Report { workaround: name("psr"), config: laptop(config), outcome }
}

// Reads "MODEL PANEL BOARD FIRMWARE", with a * for each that isn't given.
pub fn correction_of(text: Str) -> Correction {
  [model, panel, board, firmware] = text.words().list() else panic("that's not four words")
  Correction {
    model: Name.read(model),
    panel: Name.read(panel),
    board: Name.read(board),
    firmware: Revision.read(firmware),
  }
}

// Reads "MODEL PANEL BOARD FIRMWARE", where any of them may be *, and the last may be FIRST..LAST.
pub fn region_of(text: Str) -> Region {
  [model, panel, board, firmware] = text.words().list() else panic("that's not four words")
  (first, last) = firmware.cut_text("..")
  Region {
    hardware: Hardware {
      model: Name.read(model),
      panel: Name.read(panel),
      board: Name.read(board),
    },
    firmware: Span { first: Revision.read(first), last: Revision.read(last else first) },
  }
}

// Reads a rule's cells, and then each exception after the word "but".
pub fn rule_of(text: Str) -> Rule {
  regions = text.split_text(" but ").map(part => region_of(part))
  Rule {
    hardware: regions[0].hardware,
    firmware: regions[0].firmware,
    exceptions: copy regions[1..],
  }
}

pub fn rule_text(rule: Rule) -> Text {
  ([rule.cells()] + rule.exceptions).map(region => region.texts().join(" ")).join(" but ")
}

// Gives the reports the ids r1, r2 and so on.
pub fn evidence_of(reports: [Report]) -> Evidence {
  var evidence = Evidence.new()
  for index, each_report in reports { _ = evidence.add(name("r{index + 1}"), each_report) }
  evidence
}

// These read and write lists that have commas between their items.
pub fn laptops(list: Str) -> List<Config> { items(list).map(text => laptop(text)) }
pub fn rules_of(list: Str) -> List<Rule> { items(list).map(text => rule_of(text)) }
pub fn rules_text(rules: [Rule]) -> Text { rules.map(rule => rule_text(rule)).join(", ") }

fn items(list: Str) -> List<Str> { list.split(',').filter(item => not item.is_blank()) }

// The headers of the CSV files, as README.md gives them.
pub const report_header = "id,workaround,model,panel,board,firmware,outcome"
pub const inventory_header = "model,panel,board,firmware"
pub const table_header = "workaround,model,panel,board,firmware_from,firmware_to"

pub const wide_table_header =
  table_header + ",except_model,except_panel,except_board,except_from,except_to"

// Whole files, with these rows under the header.
pub fn reports(rows: [Str]) -> Text { csv_of(report_header, rows) }
pub fn inventory(rows: [Str]) -> Text { csv_of(inventory_header, rows) }
pub fn rule_table(rows: [Str]) -> Text { csv_of(table_header, rows) }
pub fn table_with_exceptions(rows: [Str]) -> Text { csv_of(wide_table_header, rows) }

fn csv_of(header: Str, rows: [Str]) -> Text { "{([header] + rows).join("\n")}\n" }
