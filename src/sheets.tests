import ./samples { name, report, rule_of }

const header = "id,workaround,model,panel,board,firmware,outcome\n"

fn refusal(text: Str) -> Text {
  _ = read_reports(text) catch e { return "{e}" }
  "it was accepted"
}

test "reports are read as a spreadsheet saves them" {
  text = "\u{feff}Outcome, ID ,Notes,Workaround,Model,Panel,Board,Firmware\r\n"
    + "Helped,R1,\"fine, thanks\",PSR, a ,p,b,1.0\r\n"
    + ",,,,,,,\r\n"
    + "no-effect,R2,,PSR,a,p,b,1.1\r\n"
  expect read_reports(text)
    == [(name("r1"), report(:helped, "a p b 1.0")), (name("r2"), report(:no_effect, "a p b 1.1"))]
  expect read_reports(header) == []
}

test "a mistake in a report is named, with its line" {
  expect refusal("") == "the first line has no column named id"
  expect refusal("id,workaround,model\n") == "the first line has no column named panel"
  expect refusal("{header}r1,psr,a,p,b,1,maybe\n")
    == "outcome: must be helped, harmed or no effect, on line 2"
  expect refusal("{header}r1,psr,a,p,b,1,helped\nr2,psr,a,*,b,1,harmed\n")
    == "panel: must not be blank, be * or have control characters, on line 3"
  expect refusal("{header}r1,psr,a,p,b,,harmed\n")
    == "firmware: must not be blank, be * or have control characters, on line 2"
  expect refusal("{header}r1,psr,a,p\n")
    == "a row has a different number of cells than the header, on line 2"
}

const table_header = "workaround,model,panel,board,firmware_from,firmware_to\n"

test "a table is read and written" {
  text = "{table_header}psr,*,p,*,*,*\npsr,a,*,b,1.9,1.10\n"
  var expected = Table()
  expected[name("psr")] = [rule_of("* p * *"), rule_of("a * b 1.9..1.10")]
  expect read_table(text) == expected
  expect write_table(expected) == text
  expect read_table("{table_header}PSR,a,*,b,1.9,1.10\npsr,*,p,*,*,*\npsr, * ,P,*,*,*\n")
    == expected
}

test "a rule with a blank cell or backward firmware is refused" {
  expect read_table("{table_header}psr,a,,b,1,2\n") fails csv.RecordError { column: "panel", .. }
  expect read_table("{table_header}psr,a,p,b,1.10,1.9\n") fails BackwardSpan { .. }
}

test "any rule reads back as it was written" (cells: [Text; 5], is_open: [Bool; 5]) {
  names = List.filled_by(5, i => if is_open[i] { none } else { Name.read(cells[i]) })
  var first = names[3].map(end => Revision.named(end))
  var last = names[4].map(end => Revision.named(end))
  if first is some(low) and last is some(high) and low > high { swap(edit first, edit last) }
  hardware = Pattern { model: names[0], panel: names[1], board: names[2] }
  var written = Table()
  written[name("psr, \"new\"")] = [Rule { hardware, firmware: Span { first, last } }]
  expect read_table(write_table(written)) == written
}
