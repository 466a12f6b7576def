import test_tabs { wait }
import ./helpers/laid_tables { block_and_prism }
import ./helpers/playing { arrange, enter }
import ./helpers/reading { count }

with test_tabs

test "a count that's for another table is never shown, however quickly that changes" {
  tab = arrange(block_and_prism())
  tab.click("2. Crystal prism")
  for pause in [0ms, 3ms, 7ms, 12ms, 25ms] {
    for (turn, aims) in [("10", 2), ("20", 0), ("0", 3)] {
      enter(tab, "Turn (°)", turn)
      right = "{aims} of 720 aims reach the eye without steering."
      always(() => tab.is_visible("Counting…") or tab.is_visible(right), () => wait(pause))
    }
  }

  expect count(tab) == 3
}
