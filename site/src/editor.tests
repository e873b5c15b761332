// What the page tests share. They play night 4 unless they start another, and their figures were
// worked out by hand from its reports.
import json { Json }
import test_tabs { BrowserTab, css, open_tab, wait }
import ./night/evening { Move }

pub fn sit_down() -> BrowserTab {
  tab = open_tab("/")
  wait(1s)
  tab
}

// Clicks, and takes a second to read what comes up.
pub fn choose(tab: BrowserTab, label: Str) {
  tab.click(label)
  wait(1s)
}

pub fn start_night(tab: BrowserTab, number: Int) {
  choose(tab, "New night")
  tab.type("Night number", "{number}")
  choose(tab, "Start")
}

pub fn run_for(tab: BrowserTab, minutes: Int) {
  tab.click("Go live")
  wait(2s * minutes)
  if tab.is_visible("Pause") { tab.click("Pause") }
  wait(1s)
}

// Returns a desk that has run this many minutes of the night, with no decisions.
pub fn sit_down_at(night: Int, minutes: Int) -> BrowserTab {
  tab = sit_down()
  start_night(tab, night)
  if minutes > 0 { run_for(tab, minutes) }
  tab
}

pub fn open_assembly(tab: BrowserTab) {
  tab.click(css(".headline"))
  wait(1s)
}

// Opens the seat, calls it for its leader, runs the clock, and opens the seat again.
pub fn call_leader_and_run(tab: BrowserTab, seat: Str, minutes: Int) {
  choose(tab, "Open {seat}")
  tab.click(css(".choices .call"))
  run_for(tab, minutes)
  choose(tab, "Open {seat}")
}

pub fn watch(tab: BrowserTab, seat: Str) {
  for label in ["Open {seat}", "Watch"] { choose(tab, label) }
}

pub fn shown(tab: BrowserTab, selector: Str) -> List<Text> { tab.texts(css(selector)) }

pub fn card_of(tab: BrowserTab, name: Str) -> List<Text> {
  place = shown(tab, ".entry strong").find(name) else return []
  shown(tab, "li:nth-child({place + 1}) > .entry > *")
}

pub fn first_card(tab: BrowserTab) -> List<Text> {
  shown(tab, "li:first-child > .entry > :is(.reason, strong)")
}

// Returns the seat's row in the review.
pub fn result_of(tab: BrowserTab, seat: Str) -> List<Text> {
  row = shown(tab, ".results tbody strong").find(seat) else panic("no row for {seat}")
  shown(tab, ".results tbody tr:nth-child({row + 1}) > *")[1..]
}

pub fn watched(tab: BrowserTab) -> List<Text> { shown(tab, ".watching ~ strong") }

data Stored { moves: List<Move> }
Stored is Json

pub fn stored_moves(tab: BrowserTab) -> List<Move> {
  json.decode<Stored>(tab.stored(:local, "night") else return []).moves
}
