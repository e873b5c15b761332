// What the desk shows and asks once a call has weakened.
import test_tabs { BrowserTab, css, wait }
import ./editor {
  call_and_run, call_for, call_leader, choose, first_card, reload_from, result_of, run_for,
  see_review, shown, sit_down, sit_down_at, stored_text,
}

with test_tabs

test "a call that weakens comes back first, and stands until the editor retracts it" {
  tab = sit_down()
  call_for(tab, "Ironvale", "Sam Lindqvist")
  run_for(tab, 138)
  expect shown(tab, ".entry strong")[0] == "Ironvale"
  expect shown(tab, ".entry .reason")[0] == "Call wrong"
  expect shown(tab, ".hexagon.called.upland > *") == ["Ironvale", "Wrong"]
  choose(tab, "Open Ironvale")
  choose(tab, "Retract the call")
  expect shown(tab, ".hexagon.called").is_empty()
}

test "the editor is warned of a weakened call, and can stand by it" {
  tab = sit_down()
  choose(tab, "Open Old Alder")
  run_for(tab, 76)
  choose(tab, "Call it for Tess Abara")
  run_for(tab, 1)
  expect tab.is_visible("Your call in Old Alder has weakened.")
  expect tab.count(css(".seat.weakened")) == 1
  expect shown(tab, ".hexagon.called.upland > *") == ["Old Alder", "Weakened"]
  choose(tab, "Old Alder, called for Upland")
  expect shown(tab, ".prompt h3, .prompt p")
    == ["Your call for Tess Abara has weakened", "Elio Okafor now leads by 181."]
  choose(tab, "Stand by it")
  expect tab.count(css(".seat.weakened")) == 0 and shown(tab, ".total strong") == ["0", "1"]
}

test "a call comes back from a best that it reached while a report was set aside" {
  tab = sit_down_at(11, 0)
  call_leader(tab, "The Ness")
  choose(tab, "The Ness, called for Harbor")
  run_for(tab, 10)
  choose(tab, "Set it aside")
  choose(tab, "Open The Ness")
  run_for(tab, 19)
  expect shown(tab, ".clock time, .need .figure") == ["10:29 PM", "55.2%"]
  expect tab.count(css(".seat.weakened")) == 0
  run_for(tab, 11)
  expect shown(tab, ".clock time, .need .figure") == ["10:40 PM", "51.9%"]
  expect shown(tab, "li:first-child > .entry > :is(.reason, strong)")
    == ["Call weakened", "The Ness"]
  expect tab.has_text(css(".prompt"), "now needs 51.9% of what could remain, down from 55.2%.")
}

test "a weakened call comes up next, even if the open race has another question" {
  tab = sit_down()
  call_for(tab, "The Ness", "Dara Moreau")
  call_for(tab, "Ironvale", "Sam Lindqvist")
  run_for(tab, 138)
  choose(tab, "Open The Ness")
  choose(tab, "Retract the call")
  expect shown(tab, ".entry strong").has("The Ness") and shown(tab, ".race h2") == ["Ironvale"]
}

// At 10:04 PM on night 10, a clerk swaps the columns of a report in Port Ives.
fn slip_in_port_ives() -> BrowserTab {
  tab = sit_down_at(10, 0)
  call_and_run(tab, "Port Ives", "Idris Nakano", 4)
  tab
}

test "a weakened call asks about its suspicious report before urging a retraction" {
  tab = slip_in_port_ives()
  expect first_card(tab) == ["Call weakened", "Port Ives"]
  expect shown(tab, ".choices button") == ["Set it aside", "Keep it in", "Retract the call"]
  expect shown(tab, ".urged") == ["Set it aside"]
  expect shown(tab, ".prompt h3, .prompt p") == [
    "Your call for Idris Nakano has weakened",
    "Cal Underhill now needs 57.6% of what could remain, down from 61.7%.",
    "The Downs, polling day: this report looks wrong. It gives Harbor 82.7%, where 21.0% is usual. Set it aside to leave it out of the count while the clerk checks.",
  ]

  before = stored_text(tab)
  tab.press("b")
  expect stored_text(tab) == before
}

test "setting the slip aside lets the call recover, and the prompt says what's left out" {
  tab = slip_in_port_ives()
  choose(tab, "Set it aside")
  expect not shown(tab, ".entry strong").has("Port Ives")
  choose(tab, "Open Port Ives")
  expect shown(tab, ".prompt h3") == ["You called it for Idris Nakano at 10:00 PM"]
  expect shown(tab, ".need h3, .need .figure") == ["Cal Underhill needs", "61.7%"]
  expect shown(tab, ".caveat") == ["These figures leave out 1 report that you set aside."]
}

test "keeping the slip leaves the call to be retracted or stood by" {
  tab = slip_in_port_ives()
  choose(tab, "Keep it in")
  expect first_card(tab) == ["Call weakened", "Port Ives"]
  expect shown(tab, ".prompt h3, .prompt p, .choices button") == [
    "Your call for Idris Nakano has weakened",
    "Cal Underhill now needs 57.6% of what could remain, down from 61.7%.",
    "Retract the call",
    "Stand by it",
  ]
}

test "the call can be retracted at once, which leaves its report to be ruled on" {
  tab = slip_in_port_ives()
  expect shown(tab, ".total strong") == ["0", "1"]
  choose(tab, "Retract the call")
  expect shown(tab, ".total strong") == ["0", "0"]
  expect first_card(tab) == ["Suspicious update", "Port Ives"]
}

test "each of the three choices has its usual key" {
  (key, label) = each(("s", "Set it aside"), ("k", "Keep it in"), ("r", "Retract the call"))
  tab = slip_in_port_ives()
  start = stored_text(tab)
  tab.press(key)
  by_key = stored_text(tab)

  reload_from(tab, start)
  wait(1s)
  choose(tab, label)
  expect stored_text(tab) == by_key and by_key != start
}

test "several reports are put one at a time, and another weakened call doesn't cut in" {
  tab = sit_down_at(16, 0)
  has_other_call = each(false, true)
  if has_other_call { call_leader(tab, "Kingsmead") }

  call_and_run(tab, "Port Ives", "Mara Nakano", 55)
  expect shown(tab, ".doubt")[0].starts_with("Chapel End, polling day: ")
  choose(tab, "Keep it in")
  expect shown(tab, ".prompt h3") == ["Your call for Mara Nakano has weakened"]
  expect shown(tab, ".doubt")[0].starts_with("Long Marsh, mail: ")
  choose(tab, "Set it aside")
  expect shown(tab, ".prompt p")[0] == "Petra Whitlock now leads by 108."
  expect shown(tab, ".choices button") == ["Retract the call", "Stand by it"]
  expect first_card(tab)
    == ["Call weakened", if has_other_call { "Kingsmead" } else { "Port Ives" }]
}

test "a certain call that a report puts in doubt can stay weakened without it" {
  tab = sit_down_at(13, 130)
  choose(tab, "Open The Ness")
  expect shown(tab, ".clock time, .outlook") == ["12:10 AM", "Certain"]
  call_and_run(tab, "The Ness", "Bea Sato", 47)
  expect tab.has_text(css(".prompt"), "It has 4,110 votes, but only 3,177 ballots were issued.")
  expect shown(tab, ".clock time, .prompt p")[..2]
    == ["12:57 AM", "A suspicious report has put it in doubt."]
  choose(tab, "Set it aside")
  expect shown(tab, ".need h3, .need .figure") == ["Idris Abara needs", "85.0%"]
  expect shown(tab, ".prompt p")[0]
    == "Idris Abara now needs 85.0% of what could remain, down from 100% or more."
  expect shown(tab, ".urged") == ["Stand by it"]
  expect first_card(tab) == ["Call weakened", "The Ness"]
  expect shown(tab, ".choices button") == ["Retract the call", "Stand by it"]
}

test "a double click on a ruling doesn't retract the call" {
  tab = slip_in_port_ives()
  tab.click("Keep it in")
  wait(each(0ms, 300ms))
  tab.click("Retract the call")
  expect shown(tab, ".hexagon.called strong") == ["Port Ives"]
}

// An earlier version of the page wrote this save.
test "a save opens with a Stand by that was made while a report awaited a ruling" {
  call = `{"minute":120,"race":13,"decision":{"call":"upland"}}`
  stand_by = `{"minute":124,"race":13,"decision":"stand_by"}`
  start = `{"night":10,"minute":124,"moves":[` + "{call},{stand_by}"
  tab = sit_down()
  reload_from(tab, start + `],"started":1803891602000}`)
  expect shown(tab, ".clock time, .hexagon.called.upland > *")
    == ["10:04 PM", "Port Ives", "Called"]
  expect first_card(tab) == ["Suspicious update", "Port Ives"]
  choose(tab, "Skip ahead")
  expect (stored_text(tab) else "").contains("[{call},{stand_by}]")
}

// Ironvale's last report, at 12:18 AM, gives it to Femi Underhill.
test "a lost call is shown as wrong, without opening its race" {
  tab = sit_down()
  call_and_run(tab, "Ironvale", "Sam Lindqvist", 138)
  expect first_card(tab) == ["Call wrong", "Ironvale"]
  expect shown(tab, "li:first-child > .entry > .rival") == ["Lindqvist needs more than remain"]
  expect shown(tab, ".hexagon.called.upland > *") == ["Ironvale", "Wrong"]
  expect tab.is_visible("Your call in Ironvale is wrong.")
  expect not tab.is_visible("Your call in Ironvale has weakened.")
  expect tab.attribute(css("button.seat"), "aria-label")
    == "Ironvale, called for Upland, call wrong"
  expect shown(tab, ".total strong") == ["0", "1"]
  expect shown(tab, ".choices button") == ["Retract the call"]
}

test "a call is wrong if its race ends in a tie" {
  tab = sit_down_at(1547, 90)
  call_and_run(tab, "Kingsmead", "Noor Tran", 14)
  expect first_card(tab) == ["Call wrong", "Kingsmead"]
  expect shown(tab, ".clock time, .prompt h3, .prompt p, .choices button, .need h3") == [
    "11:44 PM",
    "Your call for Noor Tran is wrong",
    "The count has ended in a tie.",
    "Retract the call",
    "Nobody trails",
  ]
  see_review(tab)
  expect result_of(tab, "Kingsmead") == ["A tie", "11:30 PM", "Never", "", "Wrong"]
  expect shown(tab, ".stats dd").last() == "−300"
}

test "a call can weaken though the other side's need hasn't fallen" {
  tab = sit_down_at(24, 0)
  call_and_run(tab, "Millrace", "Ravi Petrov", 60)
  expect shown(tab, ".clock time, .prompt p, .urged") == [
    "11:00 PM",
    "Mara Lindqvist needs 62.8% of what could remain, and is now in with a chance of it.",
    "Retract the call",
  ]
}
