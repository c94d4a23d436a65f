import ./samples { name, report }

const header = "id,workaround,model,panel,board,firmware,outcome\n"

fn refusal(text: Str) -> Text {
  _ = read_reports(text) catch e { return "{e}" }
  "it was accepted"
}

test "reports are read as a spreadsheet saves them" {
  text = "\u{feff}Outcome, ID ,Notes,Workaround,Model,Panel,Board,Firmware\r\n"
    + "Helped,R1,\"fine, thanks\",PSR, a ,p,b,1.0\r\n"
    + ",,,,,,,\r\n"
    + "no-effect,R2,,PSR,a,p,b,1.1\r\n"
  expect read_reports(text)
    == [(name("r1"), report(:helped, "a p b 1.0")), (name("r2"), report(:no_effect, "a p b 1.1"))]
  expect read_reports(header) == []
}

test "a mistake in a report is named, with its line" {
  expect refusal("") == "the first line has no column named id"
  expect refusal("id,workaround,model\n") == "the first line has no column named panel"
  expect refusal("{header}r1,psr,a,p,b,1,maybe\n")
    == "outcome: must be helped, harmed or no effect, on line 2"
  expect refusal("{header}r1,psr,a,p,b,1,helped\nr2,psr,a,*,b,1,harmed\n")
    == "panel: must not be blank, be * or have control characters, on line 3"
  expect refusal("{header}r1,psr,a,p,b,,harmed\n")
    == "firmware: must not be blank, be * or have control characters, on line 2"
  expect refusal("{header}r1,psr,a,p\n")
    == "a row has a different number of cells than the header, on line 2"
}
