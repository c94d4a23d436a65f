// The machines and the rules of a small world, with a number for each name and revision. Nothing
// here uses the program's matching or its order of firmware.

// How many models there are, and how many panels and boards.
pub const values = 4

// In order, with the series that begins with a digit first. Within a series, each would sort as
// text before the one that it follows.
pub const revisions: List<Text> = ["9.2", "9.10", "10.9", "10.10", "v9", "v10"]
pub const numbered_count = 4

// The firmware is a position in `revisions`.
pub data Machine { model: Int, panel: Int, board: Int, firmware: Int }

pub Machine is Ordered

pub type Field = model | panel | board | firmware

pub fn Machine.value(self, field: Field) -> Int {
  match field {
    :model => @model
    :panel => @panel
    :board => @board
    :firmware => @firmware
  }
}

pub fn Machine.set(edit self, field: Field, value: Int) {
  match field {
    :model => @model = value
    :panel => @panel = value
    :board => @board = value
    :firmware => @firmware = value
  }
}

pub fn Machine.hardware(self) -> (Int, Int, Int) { (@model, @panel, @board) }

pub fn every_machine() -> List<Machine> {
  List.filled_by(values.pow(3) * revisions.size, n => Machine {
    model: n / revisions.size / values.pow(2),
    panel: n / revisions.size / values % values,
    board: n / revisions.size % values,
    firmware: n % revisions.size,
  })
}

pub fn spelled(machine: Machine) -> Text {
  "{machine.model} {machine.panel} {machine.board} {revisions[machine.firmware]}"
}

// The hardware, and the first and last firmware, of a rule or an exception. A none is a *.
pub data Cells { model: Int?, panel: Int?, board: Int?, first: Int?, last: Int? }

pub fn Cells.has(self, machine: Machine) -> Bool {
  (@model else machine.model) == machine.model
    and (@panel else machine.panel) == machine.panel
    and (@board else machine.board) == machine.board
    and (@first else 0) <= machine.firmware <= (@last else revisions.size)
}

pub fn Cells.has_both_series(self) -> Bool {
  (@first else 0) < numbered_count <= (@last else revisions.size)
}

pub fn Cells.stars(self) -> List<Field> {
  Field.all.filter(field => match field {
    :model => @model is none
    :panel => @panel is none
    :board => @board is none
    :firmware => @first is none or @last is none
  })
}

pub fn Cells.has_hardware_of(self, part: Cells) -> Bool {
  (@model is none or @model == part.model)
    and (@panel is none or @panel == part.panel)
    and (@board is none or @board == part.board)
}

// An open end also takes in revisions that this world doesn't have.
pub fn Cells.has_all_of(self, part: Cells) -> Bool {
  @has_hardware_of(part)
    and (@first else -1) <= (part.first else -1)
    and (part.last else revisions.size) <= (@last else revisions.size)
}

pub fn Cells.overlap(self, other: Cells) -> Cells? {
  both = Cells {
    model: @model else other.model,
    panel: @panel else other.panel,
    board: @board else other.board,
    first: [@first, other.first].filter_map(end => end).max(),
    last: [@last, other.last].filter_map(end => end).min(),
  }

  is_forward = (both.first else 0) <= (both.last else revisions.size)
  if is_forward and other.has_all_of(both) { both } else { none }
}

// A * comes first.
pub fn Cells.table_order(self) -> List<Int> {
  [@model, @panel, @board, @first, @last].map(cell => cell else -1)
}

// A rule, as a row of the printed table.
pub data Row { cells: Cells, exceptions: List<Cells> = [] }

pub fn Row.of(cells: Cells, exceptions: [Cells]) -> Row {
  Row { cells, exceptions: exceptions.sorted_by(exception => exception.table_order()) }
}

pub fn fits(row: Row, machine: Machine) -> Bool {
  row.cells.has(machine) and not row.exceptions.any(exception => exception.has(machine))
}

pub fn gets_it(rows: [Row], machine: Machine) -> Bool { rows.any(row => fits(row, machine)) }

pub fn lies_in(part: Row, whole: Row) -> Bool {
  whole.cells.has_all_of(part.cells)
    and not whole.exceptions.any(exception => reaches(part, exception))
}

pub fn reaches(row: Row, cells: Cells) -> Bool {
  row.cells.overlap(cells) is some(both)
    and not row.exceptions.any(exception => exception.has_all_of(both))
}

pub fn in_table_order(rows: [Row]) -> List<Row> {
  rows.sorted_by(row => ([row.cells] + row.exceptions).map(cells => cells.table_order()))
}

// Reads one workaround's rules from a CSV table.
pub fn rows_of(text: Str, workaround: Str) -> List<Row> {
  var found = Map<Cells, Set<Cells>>()
  for line in text.lines() {
    (named, some(rest)) = line.cut(',') else panic("that's not a row")
    if named != workaround { continue }

    // The rule's five cells come first, and then any exception's.
    var own = rest.split(',').filter(cell => not cell.is_empty())
    exception = own.split_off(5)
    edit exceptions = found.get_or_insert(cells_in(own), Set())
    if not exception.is_empty() { exceptions.add(cells_in(exception)) }
  }

  found.map((cells, exceptions) => Row.of(cells, exceptions.keys()))
}

fn cells_in(texts: [Str]) -> Cells {
  [model, panel, board, first, last] = texts else panic("that's not five cells")
  Cells {
    model: number_in(model),
    panel: number_in(panel),
    board: number_in(board),
    first: number_in(first, is_firmware: true),
    last: number_in(last, is_firmware: true),
  }
}

fn number_in(cell: Str, is_firmware: Bool = false) -> Int? {
  if cell == "*" { return none }
  number = if is_firmware {
    revisions.find_where(revision => revision == cell)
  } else {
    cell.to_int()
  }

  some(number else panic("that's not in this world"))
}
