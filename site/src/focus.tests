// Space and Enter decide only what the editor has moved to by keyboard.
import test_tabs { BrowserTab, wait }
import ./editor { choose, shown, sit_down, stored_moves }

with test_tabs

// Presses each key, and takes a second to read what comes up.
fn press(tab: BrowserTab, keys: [Str]) {
  for key in keys {
    tab.press(key)
    wait(1s)
  }
}

fn tab_to(tab: BrowserTab, label: Str) {
  for _ in 0..3 {
    tab.press("tab")
    if tab.is_focused(label) { return }
  }

  panic("Tab doesn't soon reach {label}")
}

test "Space and Enter decide nothing after a decision, but the letters and Tab still work" {
  tab = sit_down()
  for label in ["Open The Ness", "Call it for Dara Moreau"] { choose(tab, label) }
  press(tab, ["space", "space", "space", "enter"])
  expect shown(tab, ".race h2") == ["Dunmarsh"]
  expect stored_moves(tab).map(move => move.decision) == [:call(:upland)]

  press(tab, ["s"])
  expect shown(tab, ".race h2") == ["Old Alder"]
  tab_to(tab, "Keep it in")
  press(tab, ["enter", "enter"])
  expect stored_moves(tab).map(move => move.decision)
    is [:call(:upland), :rule(_, :set_aside), :rule(_, :kept)]
}

test "Space doesn't restore a report that a click set aside" {
  tab = sit_down()
  for label in ["Open The Ness", "Set aside Three Wells, polling day"] { choose(tab, label) }
  press(tab, ["space"])
  expect shown(tab, ".aside small") == ["Set aside, 4,268 out"]

  tab_to(tab, "Restore Three Wells, polling day")
  press(tab, ["space"])
  expect shown(tab, ".aside small").is_empty()
}
