// What identifies a laptop: its model, panel, board and firmware revision.
import big
import json { Json }
import unicode

// Stands for any value in a rule, so it can't be a name.
pub const wildcard: Str = "*"

// A name or an id that people type. It's kept in one spelling, so that a report of harm to
// "Aster  14" can't be missed by a rule for "aster 14".
pub type Name { spelling: Text }

pub Name is Ordered

Name is Shown {
  fn text(self) -> Text { @spelling }
}

pub Name is FromText {
  misfit = "must not be blank, be * or have control characters"

  fn read(text: Str) -> Name? {
    var spaced = ""
    for char in text.chars {
      if char.is_space() {
        spaced.push(' ')
      } else if char.is_unsafe_to_print() {
        return none
      } else if not is_invisible(char) {
        spaced.push_char(char)
      }
    }

    spelling = unicode.name_key(spaced.words().list().join(" "))
    if spelling.is_empty() or spelling == wildcard { none } else { Name { spelling } }
  }
}

// Whatever applies the table could read `aster*` as a pattern. It's still a Name, since an id may
// be spelled so, and an older logbook may have one anywhere.
pub trait MayHaveStar: FromText { has_star(self) -> Bool uses nothing }

pub Name is MayHaveStar {
  fn has_star(self) -> Bool { @spelling.contains(wildcard) }
}

// These come along when a name is copied from a web page or a chat.
fn is_invisible(char: Char) -> Bool {
  char is '\u{ad}' | '\u{200b}'..='\u{200d}' | '\u{2060}' | '\u{feff}'
}

// A firmware revision, in whatever form its vendor uses. Runs of digits are ordered as numbers, so
// 1.9 comes before 1.10, and A9 before A10.
pub type Revision { parts: List<Part>, name: Name }

// Some text and the number after it. The number has no leading zeros, so a longer one is larger.
type Part { prefix: Text = "", digit_count: Int = 0, digits: Text = "" }

Part is Ordered
pub Revision is Ordered

Revision is Shown {
  fn text(self) -> Text { @name.spelling }
}

pub Revision is FromText {
  misfit = Name.misfit

  fn read(text: Str) -> Revision? { Revision.named(try Name.read(text)) }
}

pub fn Revision.named(name: Name) -> Revision {
  claim result.has_star() == name.has_star()

  Revision { parts: split_parts(name.spelling), name }
}

pub Revision is MayHaveStar {
  fn has_star(self) -> Bool { @name.has_star() }
}

// Revisions that begin with a digit are one series, and all others are a second that sorts after
// it.
pub type Series = numbered | other

pub fn Revision.series(self) -> Series {
  if @parts.first() is some(part) and not part.prefix.is_empty() { :other } else { :numbered }
}

// How far apart two revisions are, judged only by their numbers. Sharing more leading numbers is
// nearer, and then differing less in the next.
pub type Distance { negated_shared_count: Int, digit_count: Int, digits: Text }

pub Distance is Ordered

pub fn Revision.distance_to(self, other: Revision) -> Distance {
  ours = @numbers()
  theirs = other.numbers()
  var shared = 0
  while ours.get(shared) is some(number) and theirs.get(shared) == number { shared += 1 }

  difference = "{number_at(ours, shared).sub(number_at(theirs, shared)).abs()}"
  Distance { negated_shared_count: -shared, digit_count: difference.size, digits: difference }
}

fn Revision.numbers(self) -> List<big.Integer> {
  runs = @name.spelling.bytes.chunks_by(byte => byte.is_digit())
  runs.filter_map(
    run => (try big.Nat.parse_decimal(try run.utf8(), max_digits: run.size)).to_integer()
  )
}

// A revision that has run out of numbers goes on with 0, so 1.2 is next to 1.2.1.
fn number_at(numbers: [big.Integer], at: Int) -> big.Integer {
  numbers.get(at) else big.Integer.from_int(0)
}

const digit = ascii_set("0123456789")

fn split_parts(text: Str) -> List<Part> {
  var parts = List<Part>(), at = 0
  while at < text.size {
    start = at + (text[at..].find_in(digit) else text.size - at)
    end = text.skip(start, digit)
    digits = text[text.skip(start, "0")..end]
    parts.push(Part { prefix: text[at..start], digit_count: digits.size, digits })
    at = end
  }

  parts
}

// Hardware or firmware as a person may give it, with nothing that looks like a pattern.
pub type Starless<T: MayHaveStar> = Given<T>
  where not it.value.has_star(), "must not have a * among other characters"

// Reads and prints as its value does. It's here because a `where` can't go on T itself.
pub data Given<T> { value: T }

pub Given<T: MayHaveStar> is Shown, FromText {
  misfit = T.misfit

  fn text(self) -> Text { "{@value}" }
  fn read(text: Str) -> Given<T>? { Given { value: try T.read(text) } }
}

pub data Config { model: Name, panel: Name, board: Name, firmware: Revision }

pub Config is Ordered
pub Config is Json

Config is Shown {
  fn text(self) -> Text { "{@model} / {@panel} / {@board} / {@firmware}" }
}
