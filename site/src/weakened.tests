// What the desk shows and asks once a call has weakened.
import test_tabs { BrowserTab, css }
import ./editor { choose, run_for, shown, sit_down, start_night }

with test_tabs

// Calls the seat, runs the clock, and opens the seat again.
fn call_and_run(tab: BrowserTab, seat: Str, candidate: Str, minutes: Int) {
  choose(tab, "Open {seat}")
  choose(tab, "Call it for {candidate}")
  run_for(tab, minutes)
  choose(tab, "Open {seat}")
}

fn first_card(tab: BrowserTab) -> List<Text> {
  shown(tab, "li:first-child > .entry > :is(.reason, strong)")
}

// At 10:04 PM on night 10, a clerk swaps the columns of a report in Port Ives.
fn slip_in_port_ives() -> BrowserTab {
  tab = sit_down()
  start_night(tab, 10)
  call_and_run(tab, "Port Ives", "Idris Nakano", 4)
  tab
}

test "a weakened call asks about its suspicious report before urging a retraction" {
  tab = slip_in_port_ives()
  expect first_card(tab) == ["Call weakened", "Port Ives"]
  expect shown(tab, ".choices button") == ["Set it aside", "Keep it in", "Retract the call"]
  expect shown(tab, ".urged") == ["Set it aside"]
  expect shown(tab, ".prompt h3, .prompt p") == [
    "Your call for Idris Nakano has weakened",
    "Cal Underhill now needs 57.6% of what could remain, down from 61.7%.",
    "The Downs, polling day: this report looks wrong. It gives Harbor 82.7%, where 21.0% is usual. Set it aside to leave it out of the count while the clerk checks.",
  ]

  before = tab.stored(:local, "night")
  tab.press("b")
  expect tab.stored(:local, "night") == before
}
