// The page as a whole, and the Unfold button in its footer.
import test_tabs { css, role }
import ./cook { start }

with test_tabs

test "Unfold takes back the last fold of the piece that was last touched" {
  cook = start("Practice")
  cook.tap(cook.on(0))
  expect not cook.tab.is_visible("Unfold")
  cook.fold_in_quarters(0, 40)
  cook.tap(cook.on(1))
  cook.fold_in_quarters(1, 40)
  cook.tap(cook.on(0))
  cook.tab.click("Unfold")
  expect [cook.label(0), cook.label(1)] == ["Folded · 2 layers", "Folded · 4 layers"]
  cook.tab.click("Unfold")
  expect cook.label(0).starts_with("Ready to pull") and not cook.tab.is_visible("Unfold")
  expect cook.tab.has_text(role(:status), "Drag an edge outward")
}

test "nothing that is done at random breaks the page" {
  cook = start("Morning rush")
  cook.tab.run_random_steps(40)
  expect cook.tab.count(css("canvas")) >= 2
}
