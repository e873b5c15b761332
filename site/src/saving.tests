// What one tab saves, and what a reload or a new night leaves of it.
import test_tabs { css, wait }
import ./editor {
  call_for, choose, decide_in, run_for, save_elsewhere, shown, sit_down, stored_text, the_assembly,
}

with test_tabs

test "a reload keeps the time, the calls and what's set aside" {
  tab = sit_down()
  for label in ["Set it aside", "Open The Ness", "Call it for Dara Moreau", "Go live"] {
    choose(tab, label)
  }

  wait(9s)
  tab.reload()
  expect shown(tab, ".clock > *") == ["10:05 PM", "Paused"]
  expect shown(tab, ".total strong") == ["0", "1"]
  choose(tab, "Open Dunmarsh")
  expect shown(tab, ".candidate .votes") == ["3,655", "7,283"]
}

test "each kind of move is stored as it always has been" {
  tab = sit_down()
  expect stored_text(tab) is none
  decide_in(tab, "Dunmarsh", "Set it aside")
  decide_in(tab, "Old Alder", "Keep it in")
  decide_in(tab, "The Ness", "Wait")
  for label in ["Call it for Upland", "Retract the call"] { decide_in(tab, the_assembly, label) }
  choose(tab, "Skip ahead")
  moves = [
    `{"minute":120,"race":12,"decision":{"rule":[0,"set_aside"]}}`,
    `{"minute":120,"race":7,"decision":{"rule":[8,"kept"]}}`,
    `{"minute":120,"race":14,"decision":"wait"}`,
    `{"minute":120,"decision":{"call":"upland"}}`,
    `{"minute":120,"decision":"retract"}`,
  ]
  expect stored_text(tab)
    == `{"night":4,"minute":121,"moves":[` + moves.join(",") + `],"started":0}`
}

test "calls stay on the page when they can't be saved" {
  tab = sit_down()
  run_for(tab, 1)
  tab.set_storage_full(true)
  call_for(tab, "The Ness", "Dara Moreau")
  call_for(tab, "Ashcombe", "Bea Varga")
  run_for(tab, 5)
  expect shown(tab, ".clock time, .hexagon.called strong") == ["10:06 PM", "Ashcombe", "The Ness"]
  tab.set_storage_full(false)
  run_for(tab, 1)
  tab.reload()
  expect shown(tab, ".clock time, .hexagon.called strong") == ["10:07 PM", "Ashcombe", "The Ness"]
}

test "a save that can't be read starts the first night" {
  tab = sit_down()
  choose(tab, "Skip ahead")
  save_elsewhere(tab, "not a night")
  tab.reload()
  expect shown(tab, ".clock time") == ["10:00 PM"]
}

test "a new night clears the calls, unless it's canceled" {
  tab = sit_down()
  for label in ["Open The Ness", "Call it for Dara Moreau", "New night"] { choose(tab, label) }
  tab.type("Night number", "")
  expect tab.is_disabled("Start")
  choose(tab, "Cancel")
  expect shown(tab, ".total strong") == ["0", "1"]

  choose(tab, "New night")
  tab.type("Night number", "11")
  choose(tab, "Start")
  tab.reload()
  expect shown(tab, ".total strong") == ["0", "0"]
  choose(tab, "New night")
  expect tab.has_text(css("dialog"), "You're on night 11.")
}
