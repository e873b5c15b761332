// Space and Enter decide only what the editor has moved to by keyboard.
import test_tabs { BrowserTab, css, wait }
import ./editor {
  call_and_run, call_for, choose, shown, sit_down, sit_down_at, stored_moves, the_assembly,
}

with test_tabs

// Presses each key, and takes a second to read what comes up.
fn press(tab: BrowserTab, keys: [Str]) {
  for key in keys {
    tab.press(key)
    wait(1s)
  }
}

fn tab_to(tab: BrowserTab, label: Str) {
  for _ in 0..16 {
    tab.press("tab")
    if tab.is_focused(label) { return }
  }

  panic("Tab doesn't reach {label}")
}

test "Space and Enter decide nothing after a decision, but the letters and Tab still work" {
  tab = sit_down()
  call_for(tab, "The Ness", "Dara Moreau")
  press(tab, ["space", "space", "space", "enter"])
  expect shown(tab, ".race h2") == ["Dunmarsh"]
  expect stored_moves(tab).map(move => move.decision) == [:call(:upland)]

  press(tab, ["s"])
  expect shown(tab, ".race h2") == ["Old Alder"]
  tab_to(tab, "Keep it in")
  press(tab, ["enter", "enter"])
  expect stored_moves(tab).map(move => move.decision)
    is [:call(:upland), :rule(_, :set_aside), :rule(_, :kept)]
}

test "Space doesn't restore a report that a click set aside" {
  tab = sit_down()
  for label in ["Open The Ness", "Set aside Three Wells, polling day"] { choose(tab, label) }
  press(tab, ["space"])
  expect shown(tab, ".aside small") == ["Set aside, 4,268 out"]

  tab_to(tab, "Restore Three Wells, polling day")
  press(tab, ["space"])
  expect shown(tab, ".aside small").is_empty()
}

test "nor does Space go back to the button that was clicked before the decision" {
  tab = sit_down()
  for label in ["Skip ahead", each("Set it aside", "Set aside College Hill, early")] {
    choose(tab, label)
  }

  press(tab, ["space"])
  expect shown(tab, ".clock time") == ["10:01 PM"] and stored_moves(tab).size == 1
}

test "a decision by letter leaves the focus alone if it isn't on a deciding button" {
  tab = sit_down()
  choose(tab, "Skip ahead")
  press(tab, ["s"])
  expect tab.is_focused("Skip ahead") and stored_moves(tab).size == 1
}

// At 12:58 AM on night 55, a suspicious report in Kingsmead weakens a call for Harbor.
test "Retract keeps the focus when Rule on appears before it, and only Retract is held up" {
  tab = sit_down_at(55, 160)
  call_and_run(tab, the_assembly, "Harbor", 17)
  tab.click(css(".race h2"))
  tab_to(tab, "Retract the call")
  tab.press("p")
  wait(2100ms)
  expect shown(tab, ".choices button") == ["Rule on Kingsmead", "Retract the call"]
  expect tab.is_focused("Retract the call")
  tab.press("enter")
  tab.press("o")
  expect stored_moves(tab).size == 1 and shown(tab, ".race h2") == ["Kingsmead"]
}

// A button of each kind, with the key of another decision that's offered beside it.
table Button | seat: Str? | label: Str                           | letter: Str {
  in_a_race  | "The Ness" | "Call it for Dara Moreau"            | "w"
  on_a_slip  | "Dunmarsh" | "Set it aside"                       | "k"
  assembly   | none       | "Call it for Upland"                 | "c"
  in_returns | "The Ness" | "Set aside Three Wells, polling day" | "c"
}

// What the editor last did with a button.
type Approach =
  | tab
  | tab_and_watch
  | tab_and_enter
  | tab_and_space
  | tab_and_letter
  | tab_and_open_another
  | tab_and_decide_in_another_tab
  | click
  | hasty_click
  | double_click
  | right_click
  | tap
  | drag_off

fn approach(tab: BrowserTab, button: Button, how: Approach) {
  if button.seat is some(seat) { tab.click("Open {seat}") } else { tab.click(css(".headline")) }
  if how != :hasty_click { wait(1s) }
  if how.name.starts_with("tab") {
    tab.click(css(".race h2"))
    tab_to(tab, button.label)
  }

  match how {
    :tab => {}
    :tab_and_watch => tab.press("v")
    :tab_and_enter => tab.press("enter")
    :tab_and_space => tab.press("space")
    :tab_and_letter => tab.press(button.letter)
    :tab_and_open_another => tab.press("j")
    :tab_and_decide_in_another_tab => {
      other = sit_down()
      call_for(other, "Ashcombe", "Bea Varga")
      other.close()
    }
    :click | :hasty_click => tab.click(button.label)
    :double_click => tab.double_click(button.label)
    :right_click => tab.right_click(button.label)
    :tap => tab.tap(button.label)
    :drag_off => tab.drag(button.label, css(".race h2"))
  }

  wait(1s)
}

test "Space or Enter decides just when the keyboard has come to a button since the last decision" {
  set_time_limit(2m)
  (tab, button, how) = (sit_down(), each(Button.all), each(Approach.all))
  approach(tab, button, how)
  before = stored_moves(tab).size
  press(tab, each(["space", "enter"], ["enter", "space"]))
  expect stored_moves(tab).size - before == if how is :tab | :tab_and_watch { 1 } else { 0 }
}
