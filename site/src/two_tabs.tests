// Two tabs share a night, and neither may undo what the editor did in the other.
import random
import test_tabs { BrowserTab, wait }
import ./editor {
  call_for, choose, decide_in, reload_from, run_for, save_elsewhere, shown, sit_down, start_night,
  stored_moves, stored_text, watch, watched,
}
import ./night/saved { SavedMove }
import ./night/names { places }

with test_tabs

test "two tabs work the same night, and lose neither's calls" {
  (first, second) = (sit_down(), sit_down())
  for label in ["Go live", "Open The Ness", "Call it for Dara Moreau"] { choose(first, label) }
  call_for(second, "Ashcombe", "Bea Varga")
  wait(10s)
  expect shown(first, ".total strong") == ["1", "1"]
    and shown(second, ".total strong") == ["1", "1"]
  expect shown(first, ".clock > *") == shown(second, ".clock > *")
}

test "a tab that hasn't heard of another's call doesn't write over it" {
  tab = sit_down()
  run_for(tab, 1)
  before_call = stored_text(tab)
  call_for(tab, "The Ness", "Dara Moreau")
  after_call = stored_text(tab)
  reload_from(tab, before_call)
  choose(tab, "Open Ashcombe")
  expect shown(tab, ".hexagon.called").is_empty()

  save_elsewhere(tab, after_call, is_heard: false)
  choose(tab, each("Go live", "Skip ahead", "Call it for Bea Varga"))
  wait(5s)
  expect shown(tab, ".hexagon.called.upland strong") == ["The Ness"]
  tab.reload()
  expect shown(tab, ".hexagon.called.upland strong") == ["The Ness"]
}

// A browser has no lock on its storage, so a tab's tick can land just after a call that it missed.
test "a call outlasts another tab's tick in the same instant" {
  tab = sit_down()
  run_for(tab, 1)
  before_tick = stored_text(tab)
  run_for(tab, 1)
  after_tick = stored_text(tab)
  reload_from(tab, before_tick)

  call_for(tab, "The Ness", "Dara Moreau")
  save_elsewhere(tab, after_tick)
  expect shown(tab, ".clock time, .hexagon.called strong") == ["10:02 PM", "The Ness"]
  tab.reload()
  expect shown(tab, ".clock time, .hexagon.called strong") == ["10:02 PM", "The Ness"]
}

test "a tab that once failed to save doesn't erase a call that another tab has saved" {
  (first, second) = (sit_down(), sit_down())
  first.set_storage_full(true)
  run_for(first, 1)
  first.set_storage_full(false)
  call_for(second, "Ashcombe", "Bea Varga")
  second.close()

  choose(first, "Skip ahead")
  expect shown(first, ".hexagon.called strong") == ["Ashcombe"]
  first.reload()
  expect shown(first, ".hexagon.called strong") == ["Ashcombe"]
}

// All that the desk shows of the night, with The Ness open.
fn desk_of(tab: BrowserTab) -> List<Text> {
  choose(tab, "Open The Ness")
  shown(tab, ".clock time, .hexagon, .entry, .prompt, .candidate")
}

fn decide_in_the_ness(tab: BrowserTab, labels: [Str]) {
  for label in labels { decide_in(tab, "The Ness", label) }
}

fn move_clock(tab: BrowserTab, is_skip: Bool) {
  if is_skip { choose(tab, "Skip ahead") } else { run_for(tab, 1) }
}

const call = "Call it for Dara Moreau"

test "no decision is undone by another tab's clock that missed it" {
  set_time_limit(2m)
  is_skip = each(false, true)
  (earlier, racing): (List<Str>, List<Str>) = each(
    ([], [call]),
    ([], ["Wait"]),
    ([], ["Set aside Three Wells, polling day", call]),
    ([call], ["Retract the call"]),
  )

  tab = sit_down()
  run_for(tab, 1)
  decide_in_the_ness(tab, earlier)
  start = stored_text(tab)
  move_clock(tab, is_skip)
  (others_save, others_time) = (stored_text(tab), shown(tab, ".clock time"))

  // What's right is what one tab shows if it decides, and then runs its own clock as far.
  var desks = List<List<Text>>()
  for is_raced in [false, true] {
    reload_from(tab, start)
    decide_in_the_ness(tab, racing)
    if is_raced { save_elsewhere(tab, others_save) }
    while not is_raced and shown(tab, ".clock time") != others_time { run_for(tab, 1) }
    desks.push(desk_of(tab))
  }

  expect desks[1] == desks[0]
  tab.reload()
  expect desk_of(tab) == desks[0]
}

test "a night that's started in one tab clears the calls in both, even if it's the same night" {
  (first, second) = (sit_down(), sit_down())
  decide_in_the_ness(first, [call])
  start_night(second, each(4, 11))
  run_for(second, 2)
  for tab in [first, second] {
    expect shown(tab, ".clock time, .hexagon.called") == ["10:02 PM"]
  }
}

type Step = decide | tick | skip_ahead | reload

test "whichever tab acts, and whichever saves fail, a move that was saved stays saved" {
  set_time_limit(4m)
  var rng = random.new(each(1, 2, 3)), kept = List<SavedMove>()
  tabs = [sit_down(), sit_down()]
  for _ in 0..24 {
    tab = tabs[rng.below(2)]
    tab.set_storage_full(rng.chance(0.3))
    match rng.choice([Step.decide, :decide, :tick, :skip_ahead, :reload]) else :decide {
      :decide => {
        choose(tab, "Open {places[rng.below(places.size)].name}")
        if rng.choice(shown(tab, ".choices button")) is some(label) { choose(tab, label) }
      }
      :tick => run_for(tab, 1)
      :skip_ahead => choose(tab, "Skip ahead")
      :reload => tab.reload()
    }

    tab.set_storage_full(false)
    expect stored_moves(tab).starts_with(kept)
    kept = stored_moves(tab)
  }

  // Once there's room again, both tabs can save, and they end on the same night.
  for tab in [tabs[0], tabs[0], tabs[1], tabs[1]] { choose(tab, "Skip ahead") }
  expect not kept.is_empty() and stored_moves(tabs[0]).starts_with(kept)
  expect desk_of(tabs[0]) == desk_of(tabs[1])
}

test "what a tab couldn't save is kept, if another tab has only run its clock" {
  (first, second) = (sit_down(), sit_down())
  run_for(first, 1)
  first.set_storage_full(true)
  if each(false, true) { start_night(first, 4) }
  decide_in_the_ness(first, [call])
  first.set_storage_full(false)
  run_for(second, 1)

  for _ in 0..2 { choose(first, "Skip ahead") }
  for tab in [first, second] { expect shown(tab, ".hexagon.called strong") == ["The Ness"] }
}

// Returns the save that another tab would write after these presses, of which this one knows
// nothing.
fn save_after(tab: BrowserTab, labels: [Str]) -> Text? {
  start = stored_text(tab)
  for label in labels { choose(tab, label) }
  others_save = stored_text(tab)
  reload_from(tab, start)
  others_save
}

test "a watch and a decision both stand when their saves cross" {
  (watching, calling): (List<Str>, List<Str>) =
    (["Open Larkfield", "Watch"], ["Open The Ness", call])
  (theirs, ours) = each((watching, calling), (calling, watching))
  tab = sit_down()
  run_for(tab, 1)
  others_save = save_after(tab, theirs)
  for label in ours { choose(tab, label) }
  save_elsewhere(tab, others_save)
  for _ in 0..2 {
    expect watched(tab) == ["Larkfield"] and shown(tab, ".hexagon.called strong") == ["The Ness"]
    tab.reload()
  }
}

test "the latest press of Watch isn't undone by another tab's save that missed it" {
  theirs: List<Str> = each(["Skip ahead"], ["Open Skarrow", "Watch"])
  (ours, left): (List<Str>, List<Text>) =
    each((["Open Tern Bay", "Watch"], ["Tern Bay"]), (["Open Larkfield", "Stop watching"], []))

  tab = sit_down()
  watch(tab, "Larkfield")
  others_save = save_after(tab, theirs)
  for label in ours { choose(tab, label) }
  save_elsewhere(tab, others_save)
  expect watched(tab) == left
  tab.reload()
  expect watched(tab) == left
}

test "pressing Watch doesn't write over a call that this tab hasn't heard of" {
  tab = sit_down()
  run_for(tab, 1)
  save_elsewhere(tab, save_after(tab, ["Open The Ness", call]), is_heard: false)
  choose(tab, "Watch")
  tab.reload()
  expect shown(tab, ".hexagon.called strong") == ["The Ness"]
}

test "a watch that couldn't be saved outlasts another tab's clock, but not its later watch" {
  (first, second, is_replaced) = (sit_down(), sit_down(), each(false, true))
  run_for(first, 1)
  first.set_storage_full(true)
  for seat in ["Skarrow", "Larkfield"] { watch(first, seat) }
  first.set_storage_full(false)
  if is_replaced { watch(second, "Tern Bay") } else { run_for(second, 1) }

  for _ in 0..2 { choose(first, "Skip ahead") }
  for tab in [first, second] {
    expect watched(tab) == [if is_replaced { "Tern Bay" } else { "Larkfield" }]
  }
}
