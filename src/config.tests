import ./samples { laptop, name, revision }

test "case, spacing and invisible characters don't make a different name" {
  typed = each("Aster 14", " ASTER   14\t", "aster\u{a0}14", "Aster\u{200b} 14")
  expect "{name(typed)}" == "aster 14"
  expect name("Cafe\u{301}") == name("CAFÉ")
  expect name("Cafe\u{200b}\u{301}") == name("CAFÉ")
  expect laptop("Aster P1 B1 A07") == laptop("aster p1 b1 a07")
}

test "a name can't be blank, a wildcard or unsafe to print" {
  typed = each("", "  ", "\u{200b}", "*", " * ", "a\u{1b}[2J")
  expect Name.read(typed) is none
  expect Revision.read(typed) is none
}

test "a name and a revision read back as they were printed" (text: Text) {
  if Name.read(text) is some(read) { expect Name.read("{read}") == read }
  if Revision.read(text) is some(read) { expect Revision.read("{read}") == read }
}

test "revisions are ordered by their numbers" {
  rising = [
    "0", "1", "1.0", "1.04", "1.4", "1.9", "1.9.1", "1.10", "2.0", "99999999999999999999999",
    "A9", "A10", "B1", "F.9", "F.23", "N2HET55W", "N2HET101W",
  ]

  for i in 1..rising.size { expect revision(rising[i - 1]) < revision(rising[i]) }
}

test "dotted revisions are ordered as their numbers are" (a: (u16, u16), b: (u16, u16)) {
  expect (revision("{a.0}.{a.1}") < revision("{b.0}.{b.1}")) == (a < b)
}

test "a revision's series is told by its first character" (rest: Text) {
  first = each("0", "7", "v", "#", "-", ".", "é")
  if Revision.read("{first}{rest}") is some(read) {
    expect (read.series() == :numbered) == (first is "0" | "7")
  }
}

test "nearness goes by the numbers alone, however long they are" {
  (from, near, far) = each(
    ("1.9", "1.30", "2.9"),
    ("30", "31", "2"),
    ("1.2.1", "1.2", "1.2.3"),
    ("1.04.5", "1.4.9", "1.5.5"),
    ("n2het55w", "n2het56w", "n2het50w"),
    ("b5", "a5", "b7"),
    ("100000000000000000000", "100000000000000000009", "99999999999999999990"),
  )
  expect revision(near).distance_to(revision(from)) < revision(far).distance_to(revision(from))
}
