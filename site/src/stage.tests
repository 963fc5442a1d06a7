import test_tabs { css }
import ./cook { start }

with test_tabs

test "nothing that is done at random breaks the page" {
  cook = start("Morning rush")
  cook.tab.run_random_steps(40)
  expect cook.tab.count(css("canvas")) >= 2
}
