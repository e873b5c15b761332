// Which of its choices the desk urges.
import test_tabs { BrowserTab }
import ./editor { choose, open_assembly, shown, sit_down, sit_down_at }

with test_tabs

// Returns the prompt's buttons in their order, and those of them that are lit.
fn offer(tab: BrowserTab) -> (List<Text>, List<Text>) {
  (shown(tab, ".choices button"), shown(tab, ".urged"))
}

test "a likely race urges its call" {
  tab = sit_down()
  choose(tab, "Open The Ness")
  expect shown(tab, ".outlook") == ["Likely"]
  expect offer(tab) == (["Call it for Dara Moreau", "Wait"], ["Call it for Dara Moreau"])
}

test "a shaky race urges a wait, and can still be called" {
  tab = sit_down_at(4, 76)
  choose(tab, "Open Old Alder")
  expect shown(tab, ".clock time, .need .figure, .expectation strong")
    == ["11:16 PM", "58.6%", "64.2%"]
  expect offer(tab) == (["Call it for Tess Abara", "Wait"], ["Wait"])
  expect shown(tab, ".prompt h3") == ["Tess Abara has a lead that may not last"]
  tab.press("c")
  expect shown(tab, ".hexagon.called.upland strong") == ["Old Alder"]
}

test "a shaky Assembly urges a wait" {
  tab = sit_down_at(4, 92)
  open_assembly(tab)
  expect shown(tab, ".clock time, .outlook") == ["11:32 PM", "Shaky for Upland"]
  expect offer(tab) == (["Call it for Upland", "Wait"], ["Wait"])
}

test "two votes aren't called a big lead" {
  tab = sit_down_at(422, 138)
  for label in ["Open Tern Bay", "Keep it in", "Open Tern Bay"] { choose(tab, label) }
  expect shown(tab, ".clock time, .prompt h3, .urged")
    == ["12:18 AM", "Bea Varga has a lead that may not last", "Wait"]
}
