// Watching one race.
import test_tabs { BrowserTab, css, wait }
import ./editor {
  call_and_run, call_for, card_of, choose, first_card, open_assembly, reload_from, run_for,
  run_to_end, see_review, shown, sit_down, sit_down_at, start_night, stored_text, the_assembly,
  watch, watched,
}

with test_tabs

fn queue(tab: BrowserTab) -> List<Text> { shown(tab, ".queue h2, .entry strong") }

fn open_race(tab: BrowserTab) -> Text { shown(tab, ".race h2")[0] }

test "a watched race has the first card, which isn't counted, and J visits it" {
  tab = sit_down()
  watch(tab, "Larkfield")
  expect open_race(tab) == "Larkfield" and shown(tab, ".watch") == ["Stop watching"]
  expect queue(tab) == ["Needs you · 3", "Larkfield", "Dunmarsh", "Old Alder", "The Ness"]
  expect card_of(tab, "Larkfield")
    == ["Watching", "Larkfield", "Yusuf Marlowe +201", "23,394 could remain", "Sato needs 50.5%"]
  for seat in ["Dunmarsh", "Old Alder", "The Ness", "Larkfield"] {
    tab.press("j")
    expect open_race(tab) == seat
  }

  choose(tab, "Stop watching")
  expect queue(tab) == ["Needs you · 3", "Dunmarsh", "Old Alder", "The Ness"]
  expect open_race(tab) == "Larkfield" and shown(tab, ".watch") == ["Watch"]
}

test "a watched race gives its reason too, and a wait outlasts the watch" {
  tab = sit_down_at(4, 92)
  watch(tab, "Port Ives")
  expect queue(tab)[..3] == ["Needs you · 12", "Port Ives", "Eastmoor"]
  expect tab.count(css(".entry")) == 12
  expect card_of(tab, "Port Ives")[..3] == ["Watching", "Shaky lead", "Port Ives"]
  expect card_of(tab, "Port Ives").last() == "Deciding seat"

  choose(tab, "Wait")
  expect queue(tab)[..3] == ["Needs you · 11", "Port Ives", "Eastmoor"]
  expect card_of(tab, "Port Ives")[..2] == ["Watching", "Port Ives"]
  expect open_race(tab) == "Eastmoor"

  for label in ["Open Port Ives", "Stop watching"] { choose(tab, label) }
  expect card_of(tab, "Port Ives").is_empty()
  run_for(tab, 14)
  expect card_of(tab, "Port Ives").is_empty()
  run_for(tab, 1)
  expect shown(tab, ".clock time") == ["11:47 PM"] and tab.count(css(".entry")) == 14
  expect shown(tab, "li:last-child > .entry > :is(strong, .rival)")
    == ["Port Ives", "Ibarra needs 60.8%"]
}

test "a watched race keeps its card once it's called, until another is watched" {
  tab = sit_down()
  watch(tab, "The Ness")
  choose(tab, "Call it for Dara Moreau")
  expect queue(tab) == ["Needs you · 2", "The Ness", "Dunmarsh", "Old Alder"]
  expect shown(tab, ".total strong") == ["0", "1"] and open_race(tab) == "Dunmarsh"
  watch(tab, "Tern Bay")
  expect queue(tab) == ["Needs you · 2", "Tern Bay", "Dunmarsh", "Old Alder"]
  expect shown(tab, ".hexagon.called.upland strong") == ["The Ness"]
}

test "the watch outlasts a reload and is shared between tabs, until a new night clears it" {
  first = sit_down()
  watch(first, "Larkfield")
  first.reload()
  second = sit_down()
  for tab in [first, second] {
    expect watched(tab) == ["Larkfield"] and open_race(tab) == "Dunmarsh"
  }

  watch(second, "Skarrow")
  expect watched(first) == ["Skarrow"] and open_race(first) == "Dunmarsh"
  start_night(first, each(4, 11))
  expect watched(first).is_empty() and watched(second).is_empty()
  first.reload()
  expect watched(first).is_empty()
}

test "V watches the open race at once, and does nothing while the Assembly is open" {
  tab = sit_down()
  for key in ["j", "v"] { tab.press(key) }
  expect watched(tab) == ["Old Alder"] and open_race(tab) == "Old Alder"

  open_assembly(tab)
  before = stored_text(tab)
  tab.press("v")
  expect tab.count(css(".watch")) == 0 and stored_text(tab) == before
  expect watched(tab) == ["Old Alder"] and open_race(tab) == "The Assembly"

  choose(tab, "Open Old Alder")
  tab.press("v")
  expect watched(tab).is_empty()
}

test "a save from before there was a watch opens with all of its moves, and nothing watched" {
  tab = sit_down()
  moves = [
    `{"minute":120,"race":12,"decision":{"rule":[0,"set_aside"]}}`,
    `{"minute":120,"race":14,"decision":{"call":"upland"}}`,
    `{"minute":121,"decision":{"call":"upland"}}`,
  ]
  old_save = `{"night":4,"minute":121,"moves":[` + moves.join(",") + `],"started":0}`
  reload_from(tab, old_save)
  expect shown(tab, ".clock time, .headline, .hexagon.called strong")
    == ["10:01 PM", "Your desk calls the Assembly for Upland", "The Ness"]
  expect queue(tab) == ["Needs you · 2", "Old Alder", "Kingsmead"] and watched(tab).is_empty()
}

test "a watched race doesn't hold up the review" {
  tab = sit_down()
  watch(tab, "Larkfield")
  run_to_end(tab)
  expect shown(tab, ".clock time") == ["12:52 AM"]
  expect queue(tab)[..3] == ["Needs you · 16", "Larkfield", "The Assembly"]
  expect card_of(tab, "Larkfield")[..2] == ["Watching", "Certain"]
  for _ in 0..16 {
    tab.click(css(".choices .call"))
    wait(1s)
  }

  expect queue(tab) == ["Needs you · 0", "Larkfield"]
  wait(2s)
  expect shown(tab, ".stats dd") == ["15 of 15", "0", "0", "0"]
}

test "once only the watched race is left, it isn't opened, and the next race comes up by itself" {
  tab = sit_down()
  for label in ["Set it aside", "Set it aside"] { choose(tab, label) }
  watch(tab, "Larkfield")
  call_for(tab, "The Ness", "Dara Moreau")
  expect queue(tab) == ["Needs you · 0", "Larkfield"] and open_race(tab) == "The Ness"
  expect tab.has_text(css(".queue"), "The queue is clear.")
  run_for(tab, 1)
  expect open_race(tab) == "Kingsmead"
}

test "a weakened call is still first and next, and watching it doesn't warn of it again" {
  tab = sit_down()
  watch(tab, "Larkfield")
  run_for(tab, 76)
  call_for(tab, "Old Alder", "Tess Abara")
  run_for(tab, 1)
  expect queue(tab)[1..3] == ["Old Alder", "Larkfield"]
  expect tab.is_visible("Your call in Old Alder has weakened.")
  call_for(tab, "The Ness", "Dara Moreau")
  expect open_race(tab) == "Old Alder"

  wait(10s)
  choose(tab, "Watch")
  expect card_of(tab, "Old Alder")[..2] == ["Watching", "Call weakened"]
  expect not tab.is_visible("Your call in Old Alder has weakened.")
}

// Returns the time that it stops at, and what's then open.
fn skip(tab: BrowserTab) -> List<Text> {
  choose(tab, "Skip ahead")
  shown(tab, ".clock time, .race h2")
}

test "skipping ahead also stops at the watched race's report, and opens it" {
  (tab, is_watching) = (sit_down(), each(false, true))
  if is_watching { watch(tab, "Larkfield") }
  expect skip(tab) == ["10:01 PM", "Dunmarsh"]
  expect skip(tab) == ["10:02 PM", "Dunmarsh"]
  if is_watching {
    expect skip(tab) == ["10:04 PM", "Larkfield"]
    expect card_of(tab, "Larkfield")[2].ends_with(" +122")
    expect shown(tab, ".need .figure") == ["50.3%"]
  } else {
    expect skip(tab)[0] == "10:18 PM"
  }
}

test "a skip to the watched race's report opens a weakened call first, and else that race" {
  (tab, is_called) = (sit_down(), each(false, true))
  run_for(tab, 76)
  if is_called { call_for(tab, "Old Alder", "Tess Abara") }

  watch(tab, each("Larkfield", "The Ness"))
  seat = watched(tab)[0]
  loop {
    figures = card_of(tab, seat).filter(line => line.ends_with(" could remain"))
    open = skip(tab)[1]
    if not card_of(tab, seat).has(figures[0]) {
      expect open == if is_called { "Old Alder" } else { seat }
      break
    }
  }
}

test "a skip to the watched race's report opens the Assembly, if its call weakens then" {
  tab = sit_down_at(4, 92)
  call_and_run(tab, the_assembly, "Upland", 45)
  watch(tab, "The Ness")
  before = card_of(tab, "The Ness")
  expect shown(tab, ".clock time") == ["12:17 AM"]
  expect skip(tab) == ["12:18 AM", "The Assembly"] and card_of(tab, "The Ness") != before
  expect first_card(tab) == ["Call weakened", "The Assembly"]
  expect queue(tab)[1..4] == ["The Assembly", "The Ness", "Skarrow"]
}

// At 11:16 PM on night 20, Eastmoor and Ashcombe each have a report that awaits a ruling.
test "a weakened Assembly stays first, and sends the editor to the watched race's report" {
  tab = sit_down_at(20, 0)
  call_for(tab, the_assembly, "Upland")
  run_for(tab, 76)
  for seat in ["Eastmoor", "Ashcombe"] {
    if seat == "Ashcombe" { watch(tab, seat) }
    tab.click(css(".headline"))
    expect queue(tab)[1..3] == ["The Assembly", seat]
    expect shown(tab, ".urged, .prompt .doubt") == [
      "A suspicious report in {seat} awaits your ruling, so see to that first.",
      "Rule on {seat}",
    ]
  }
}

// These are the calls, and the figures, of the first test in score.tests.
test "watching changes no score" {
  tab = sit_down()
  for (seat, winner) in [("The Ness", "Dara Moreau"), ("Ironvale", "Sam Lindqvist")] {
    watch(tab, seat)
    choose(tab, "Call it for {winner}")
  }

  for _ in 0..5 { choose(tab, "Skip ahead") }
  see_review(tab)
  expect shown(tab, ".stats dd") == ["1 of 15", "100", "1", "−200"]
}

test "the help explains watching, and lists its key" {
  tab = sit_down()
  choose(tab, "How it works")
  expect tab.has_text(css("dialog"), "Watch pins the open race at the top of the queue")
  expect tab.has_text(css("dialog"), "Watch the open race, or stop")
}

test "watching fits a phone, and brings the last card into sight as the first" {
  set_time_limit(120s)
  tab = sit_down_at(4, 92)
  tab.resize(360, 740)
  tab.click(css("li:last-child > .entry"))
  choose(tab, "Watch")
  card = tab.bounding_box(css("li:first-child > .entry"))
  expect watched(tab) == ["Port Ives"] and 0.0 <= card.x and card.x + card.width <= 360.0

  // This race has the longest name.
  watch(tab, "Kingsmead")
  for width in [320, 360, 820] {
    tab.resize(width, 740)
    expect not tab.overflows_horizontally(css("html, .race header"))
    for beside in [".race h2", ".outlook"] {
      expect not tab.bounding_box(css(".watch")).overlaps(tab.bounding_box(css(beside)))
    }
  }
}
