// Which of its choices the desk urges.
import test_tabs { BrowserTab, css }
import ./editor {
  call_and_run, choose, decide_in, first_card, open_assembly, run_for, run_to_end, shown, sit_down,
  sit_down_at, the_assembly,
}

with test_tabs

// Returns the prompt's buttons in their order, and those of them that are lit.
fn offer(tab: BrowserTab) -> (List<Text>, List<Text>) {
  (shown(tab, ".choices button"), shown(tab, ".urged"))
}

test "a likely race urges its call" {
  tab = sit_down()
  choose(tab, "Open The Ness")
  expect shown(tab, ".outlook") == ["Likely"]
  expect offer(tab) == (["Call it for Dara Moreau", "Wait"], ["Call it for Dara Moreau"])
}

test "a shaky race urges a wait, and can still be called" {
  tab = sit_down_at(4, 76)
  choose(tab, "Open Old Alder")
  expect shown(tab, ".clock time, .need .figure, .expectation strong")
    == ["11:16 PM", "58.6%", "64.2%"]
  expect offer(tab) == (["Call it for Tess Abara", "Wait"], ["Wait"])
  expect shown(tab, ".prompt h3") == ["Tess Abara has a lead that may not last"]
  tab.press("c")
  expect shown(tab, ".hexagon.called.upland strong") == ["Old Alder"]
}

test "a shaky race with nothing to wait for urges nothing" {
  tab = sit_down()
  run_to_end(tab)
  decide_in(tab, "Tern Bay", "Set aside Far Acres, polling day")
  expect shown(tab, ".outlook, .need .figure") == ["Shaky lead", "71.5%"]
  expect offer(tab) == (["Call it for Milo Quill"], [])
}

test "a shaky Assembly urges a wait" {
  tab = sit_down_at(4, 92)
  open_assembly(tab)
  expect shown(tab, ".clock time, .outlook") == ["11:32 PM", "Shaky for Upland"]
  expect offer(tab) == (["Call it for Upland", "Wait"], ["Wait"])
}

test "two votes aren't called a big lead" {
  tab = sit_down_at(422, 138)
  for label in ["Open Tern Bay", "Keep it in", "Open Tern Bay"] { choose(tab, label) }
  expect shown(tab, ".clock time, .prompt h3, .urged")
    == ["12:18 AM", "Bea Varga has a lead that may not last", "Wait"]
}

const still_favored = "The figures still favor your call."

test "a weakened call that the figures favor urges Stand by, and can still be retracted" {
  tab = sit_down_at(6, 58)
  call_and_run(tab, "Millrace", "Milo Farrow", 1)
  choose(tab, "Set it aside")
  expect first_card(tab) == ["Call weakened", "Millrace"]
  expect offer(tab) == (["Retract the call", "Stand by it"], ["Stand by it"])
  expect shown(tab, ".clock time, .prompt p") == [
    "10:59 PM",
    "Dara Quill now needs 87.7% of what could remain, down from 95.2%.",
    still_favored,
    "These figures leave out 1 report that you set aside.",
  ]
  tab.press("r")
  expect shown(tab, ".hexagon.called").is_empty()
}

test "a report is asked about before the figures are said to favor the call" {
  tab = sit_down_at(32, 76)
  call_and_run(tab, "Larkfield", "Mara Eklund", 1)
  expect shown(tab, ".clock time, .urged") == ["11:17 PM", "Set it aside"]
  expect not tab.is_visible(still_favored)
  choose(tab, "Set it aside")
  expect shown(tab, ".urged, .need .figure") == ["Stand by it", "97.7%"]
  expect tab.is_visible(still_favored)
}

test "a weakened Assembly that the figures favor urges Stand by, once its report is ruled on" {
  tab = sit_down_at(13, 159)
  call_and_run(tab, the_assembly, "Upland", 18)
  expect shown(tab, ".clock time, .prompt h3, .urged")
    == ["12:57 AM", "Your call for Upland has weakened", "Rule on The Ness"]
  expect not tab.is_visible(still_favored)
  for label in ["Rule on The Ness", "Set it aside"] { choose(tab, label) }
  expect shown(tab, ".race h2") == ["The Assembly"] and tab.is_visible(still_favored)
  expect offer(tab) == (["Retract the call", "Stand by it"], ["Stand by it"])
}

test "a weakened call that's no longer likely urges a retraction" {
  tab = sit_down()
  call_and_run(tab, "Wyeford", "Wren Farrow", 42)
  expect tab.has_text(css(".prompt"), "now needs 57.5% of what could remain, down from 59.1%.")
  expect offer(tab) == (["Retract the call", "Stand by it"], ["Retract the call"])
  expect not tab.is_visible(still_favored)

  run_for(tab, 50)
  call_and_run(tab, the_assembly, "Upland", 46)
  expect shown(tab, ".clock time, .prompt p")
    == ["12:18 AM", "Upland no longer has a large lead in eight races."]
  expect offer(tab) == (["Retract the call", "Stand by it"], ["Retract the call"])
}
