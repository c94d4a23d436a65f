import ./findings { Findings }
import ./samples { laptops, rules_of }

data Scene {
  helped: Str = "",
  harmed: Str = "",
  no_effect: Str = "",
  untested: Str = "",
  shipped: Str = "",
  rules: Str = "",
}

fn Scene.suggestions(self, limit: Int = 10) -> List<Text> {
  findings = Findings {
    helped: Set.of(laptops(@helped)),
    harmed: Set.of(laptops(@harmed)),
    no_effect: Set.of(laptops(@no_effect)),
  }

  plan = Plan { findings, shipped: rules_of(@shipped), rules: rules_of(@rules), conflicts: [] }
  known = laptops("{@helped}, {@harmed}, {@no_effect}, {@untested}").sorted()
  suggest(plan, Stock.of(known), limit).map(found => {
    "{found.config}: {found.reason.name}{if found.needs_flashing { ", flashed" } else { "" }}"
  })
}

test "the laptops at most risk come first, and unrelated ones aren't suggested" {
  scene = Scene {
    helped: "a p b 1",
    harmed: "a q b 1, x q x 1",
    untested: "a p c 1, a r b 1, s s s 1, t t t 1, u u u 1, x p x 1, z z z 1",
    shipped: "s * * *, t * * *",
    rules: "a p b 1, s * * *, u * * *, x p * *",
  }

  expect scene.suggestions() == [
    "x / p / x / 1: near_harm",
    "u / u / u / 1: newly_on",
    "t / t / t / 1: newly_off",
    "a / r / b / 1: on_boundary",
    "a / p / c / 1: near_help",
    "s / s / s / 1: still_on",
  ]
  expect scene.suggestions(2) == scene.suggestions()[..2]
  expect scene.suggestions(0) == []
}

test "with no inventory, a known laptop is suggested with other firmware" {
  scene = Scene { helped: "a p b 1, a p b 3", harmed: "a q b 2", rules: "a p b 1..3" }
  expect scene.suggestions()
    == ["a / p / b / 2: near_harm, flashed", "a / q / b / 1: on_boundary, flashed"]
}

test "a laptop with more tested neighbors comes first" {
  scene = Scene { helped: "a p b 1, c q b 1, d q b 1", untested: "a p z 1, e q b 1" }
  expect scene.suggestions() == ["e / q / b / 1: near_help", "a / p / z / 1: near_help"]
}

test "a configuration with any standing report isn't suggested" {
  scene = Scene { helped: "a p b 1", harmed: "a q b 1", no_effect: "a r b 1", shipped: "a * * *" }
  expect scene.suggestions() == []
}
