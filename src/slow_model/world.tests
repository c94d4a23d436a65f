// The reports and the releases of a small world, and what they say about each workaround.
import ../evidence { Outcome }
import ./rows { Machine, Row, every_machine, rows_of }

pub const workarounds: List<Text> = ["aspm", "psr"]

pub data Entry {
  workaround: Text,
  machine: Machine,
  outcome: Outcome,
  is_withdrawn: Bool = false,
  typos: List<Machine> = [],  // what it named before each correction
}

pub data World {
  inventory: List<Machine>,
  entries: List<Entry> = [],  // the one at index 7 has the id r7
  releases: List<Text> = [],  // as CSV, oldest first
}

// Returns false if the table has the same rules as the one in the field.
pub fn World.ship(edit self, release: Str) -> Bool {
  is_same = @releases.last() is some(last) and workarounds.all(workaround => {
    Set.of(rows_of(last, workaround)) == Set.of(rows_of(release, workaround))
  })

  if not is_same { @releases.push(release) }
  not is_same
}

pub fn World.known(self) -> List<Machine> {
  reported = @entries.filter(entry => not entry.is_withdrawn).map(entry => entry.machine)
  every_machine().filter(machine => @inventory.has(machine) or reported.has(machine))
}

// Whether it's in the inventory or was ever reported on.
pub fn World.mentions(self, machine: Machine) -> Bool {
  @inventory.has(machine)
    or @entries.any(entry => entry.machine == machine or entry.typos.has(machine))
}

// What's true of one workaround, and the rules that were proposed for it.
pub data Facts {
  helped: Set<Machine>,
  harmed: Set<Machine>,
  no_effect: Set<Machine>,
  confirmed: List<Machine>,
  shipped: List<Row>,
  proposed: List<Row>,
}

pub fn World.facts(self, workaround: Str, proposed_table: Str) -> Facts {
  helped = @machines_with(workaround, :helped)
  harmed = @machines_with(workaround, :harmed)
  no_effect = @machines_with(workaround, :no_effect)
  Facts {
    helped,
    harmed,
    no_effect,
    confirmed: helped.difference(harmed).difference(no_effect).keys(),
    shipped: rows_of(@releases.last() else "", workaround),
    proposed: rows_of(proposed_table, workaround),
  }
}

fn World.machines_with(self, workaround: Str, outcome: Outcome) -> Set<Machine> {
  Set.of(
    @entries
      .filter(
        entry => entry.workaround == workaround
          and entry.outcome == outcome
          and not entry.is_withdrawn
      )
      .map(entry => entry.machine)
  )
}

pub fn Facts.disputed(self) -> List<Machine> {
  every_machine().filter(machine => @helped.has(machine) and not @confirmed.has(machine))
}
