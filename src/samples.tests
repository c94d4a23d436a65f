// Short ways to write values in tests.
import ./config { Config, Name, Revision }
import ./evidence { Outcome, Report }

pub fn name(text: Str) -> Name { Name.read(text) else panic("that's not a name") }

pub fn revision(text: Str) -> Revision { Revision.read(text) else panic("that's not a revision") }

// Reads "MODEL PANEL BOARD FIRMWARE".
pub fn laptop(text: Str) -> Config {
  [model, panel, board, firmware] = text.words().list() else panic("that's not four words")
  Config {
    model: name(model),
    panel: name(panel),
    board: name(board),
    firmware: revision(firmware),
  }
}

// A report on the workaround "psr".
pub fn report(outcome: Outcome, config: Str) -> Report {
  Report { workaround: name("psr"), config: laptop(config), outcome }
}
