import random
import ./samples { laptops, rule_of, rules_of, rules_text }

fn covering(confirmed: Str, blocked: Str = "", start: Str = "") -> Text {
  rules_text(cover(rules_of(start), laptops(confirmed), Limits { blocked: laptops(blocked) }))
}

test "firmware is filled in between confirmed revisions, and never past them" {
  expect covering("a p b 1.2, a p b 1.9, a p b 1.10") == "a p b 1.2..1.10"
}

test "a span of firmware stops at a blocked revision of the same hardware" {
  confirmed = "a p b 1, a p b 2, a p b 4, a p b 5"
  expect covering(confirmed, blocked: "a p b 3") == "a p b 1..2, a p b 4..5"
  expect covering(confirmed, blocked: "a q b 3") == "a p b 1..5"
}

test "a field opens at three values, and not at two" {
  expect covering("a p b 1, c p b 1") == "a p b 1, c p b 1"
  expect covering("a p b 1, a p b 2, c p b 1") == "a p b 1..2, c p b 1"
  expect covering("a p b 1, c p b 1, d p b 2") == "* p b 1..2"
  expect covering("a p b 1, a q b 1, a r b 1") == "a * b 1"
  expect covering("a p x 1, a p y 1, a p z 1") == "a p * 1"
}

test "one blocked configuration keeps a field closed" {
  expect covering("a p b 1, c p b 1, d p b 1", blocked: "e p b 1") == "a p b 1, c p b 1, d p b 1"
}

test "laptops that share only a panel get one rule when nine are confirmed" {
  eight = "a p a 1, b p b 2, c p c 3, d p d 4, e p e 5, f p f 6, g p g 7, h p h 8"
  expect covering(eight) == eight
  expect covering("{eight}, i p i 9") == "* p * *"
  expect covering("{eight}, i p i 9", blocked: "z p z 10") == "{eight}, i p i 9"
}

test "no rule is for all hardware" {
  unrelated = List.filled_by(20, n => "m{n} p{n} b{n} 1").join(", ")
  expect covering(unrelated) == unrelated
}

test "a wider rule replaces those that it includes" {
  expect covering("a p b 1, c p b 1, d p b 1", start: "a p b 1, c p b 1, z z z 1")
    == "z z z 1, * p b 1"
}

test "a wider rule that wouldn't shorten the table isn't used" {
  expect covering("a p b 1, c p b 1, d p b 1", start: "a * * *, c * * *")
    == "a * * *, c * * *, d p b 1"
}

test "stretching a rule's firmware comes before a new rule" {
  expect covering("a p b 1, a p b 7", start: "a p b 3..4") == "a p b 1..7"
  expect covering("a p b 2, c p b 1, d p b 1", start: "a p b 1, c p b 1, d p b 1")
    == "c p b 1, d p b 1, a p b 1..2"
}

test "of two rules that could be stretched, the narrower one is" {
  start = each("* p b 1, a p b 1", "a p b 1, * p b 1")
  expect covering("a p b 2, c p b 1, d p b 1", start: start) == "* p b 1, a p b 1..2"
}

test "fewer * in the hardware comes before nearness, and a * in the firmware after it" {
  expect covering("a p b 9, c p b 8, d p b 8", start: "* p b 8, a p b 1") == "* p b 8, a p b 1..9"
  expect covering("a p b 5, a p b 6, a p b 7", start: "a p b 1, a p b 6..*")
    == "a p b 1, a p b 5..*"
  expect covering("a p b 5, a p b 6, a p b 7", start: "a p b 6..*, a p b 6..7")
    == "a p b 6..*, a p b 5..7"
}

test "a nearer rule that can't be stretched doesn't compete" {
  expect covering("a p b 3.0", blocked: "a p b 3.0.1", start: "a p b 1.0, a p b 3.1")
    == "a p b 3.1, a p b 1.0..3.0"
}

test "a rule isn't stretched over a blocked revision" {
  expect covering("a p b 7", blocked: "a p b 5", start: "a p b 3..4") == "a p b 3..4, a p b 7"
}

test "a rule with an open field is stretched only if the evidence supports that field" {
  expect covering("a p b 2", start: "* p b 1") == "* p b 1, a p b 2"
  expect covering("a p b 2, c p b 1, d p b 1", start: "* p b 1") == "* p b 1..2"
}

test "a shipped rule for all hardware is never stretched" {
  confirmed = List.filled_by(9, n => "m{n} p{n} b{n} 5").join(", ")
  start = each("* * * 4", "* * * 5..3")  // Only a logbook that was edited by hand runs backward.
  expect covering(confirmed, start: start) == "{start}, {confirmed}"
}

test "a configuration that's listed twice is evidence once" {
  expect not support.is_supported(
    rule_of("a * * 1"),
    laptops("a p x 1, a q y 1, a r z 1").repeat(2),
  )
}

test "new rules are made within each series" {
  expect covering("a p b 1, a p b 3, a p b v1, a p b v3") == "a p b 1..3, a p b v1..v3"
  expect covering("a p b 1, c p b 2, d p b v1") == "a p b 1, c p b 2, d p b v1"
}

test "a rule that has both series already is stretched at either end" {
  expect covering("a p b 1, a p b v9", start: "a p b 2..v1") == "a p b 1..v9"
}

test "a rule with an open end isn't stretched into the other series" {
  expect covering("a p b 1, a p b 2, a p b 3, a p b v1", start: "a p b *..3")
    == "a p b *..3, a p b v1"
  expect covering("a p b 1, a p b v1, a p b v2, a p b v3", start: "a p b v1..*")
    == "a p b v1..*, a p b 1"
}

fn dotted(numbers: [Int]) -> Text { numbers.map(number => "{number}").join(".") }

fn ranges(ends: [List<Int>]) -> List<Text> {
  ends.chunks(2).map(pair => "a p b {dotted(pair[0])}..{dotted(pair[1])}")
}

// Less is nearer.
fn distance(end: [Int], report: [Int]) -> (Int, Int) {
  var shared = 0
  while end.get(shared) is some(number) and report.get(shared) == number { shared += 1 }
  (-shared, ((end.get(shared) else 0) - (report.get(shared) else 0)).abs())
}

test "of a laptop's ranges, only the nearest to a report grows, whatever their order" (seed: u32) {
  var rng = random.new(seed)
  for _ in 0..20 {
    numbers = [0, 1, 2, 3, 9, 10, 11, 30]
    drawn = List.filled_by(2 + rng.below(9), _ => {
      List.filled_by(1 + rng.below(3), place => numbers[rng.below(if place == 0 { 3 } else { 8 })])
    })

    // The report falls before, between or after the ranges.
    var ends = Set.of(drawn).keys().sorted()
    if ends.size % 2 == 0 { _ = ends.pop() }
    if ends.size == 1 { continue }
    gap = 2 * rng.below(ends.size / 2 + 1)
    report = ends.remove(gap)

    var start = ranges(ends)
    rng.shuffle(edit start)
    proposed = covering("a p b {dotted(report)}", start: start.join(", "))

    is_lower = gap == ends.size
      or (gap > 0 and distance(ends[gap - 1], report) <= distance(ends[gap], report))
    ends[if is_lower { gap - 1 } else { gap }] = report
    expect Set.of(rules_of(proposed)) == Set.of(rules_of(ranges(ends).join(", ")))
  }
}
