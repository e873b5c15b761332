// What the page tests share. They play night 4 unless they start another, and their figures were
// worked out by hand from its reports.
import json { Json }
import test_tabs { BrowserTab, css, open_tab, wait }
import ./night/saved { SavedMove }

pub const the_assembly = "The Assembly"

pub fn sit_down() -> BrowserTab {
  tab = open_tab("/")
  wait(1s)
  tab
}

// Clicks, and takes a second to read what comes up.
pub fn choose(tab: BrowserTab, label: Str) {
  tab.click(label)
  wait(1s)
}

pub fn start_night(tab: BrowserTab, number: Int) {
  choose(tab, "New night")
  tab.type("Night number", "{number}")
  choose(tab, "Start")
}

pub fn run_for(tab: BrowserTab, minutes: Int) {
  tab.click("Go live")
  wait(2s * minutes)
  if tab.is_visible("Pause") { tab.click("Pause") }
  wait(1s)
}

pub fn run_to_end(tab: BrowserTab) { run_for(tab, 300) }

// Ends the night, and opens the review.
pub fn see_review(tab: BrowserTab) {
  run_to_end(tab)
  choose(tab, "See how you did")
}

// Returns a desk that has run this many minutes of the night, with no decisions.
pub fn sit_down_at(night: Int, minutes: Int) -> BrowserTab {
  tab = sit_down()
  start_night(tab, night)
  if minutes > 0 { run_for(tab, minutes) }
  tab
}

pub fn open_assembly(tab: BrowserTab) {
  tab.click(css(".headline"))
  wait(1s)
}

// For this and the next four, `name` is a seat's, or `the_assembly`.
fn open(tab: BrowserTab, name: Str) {
  if name == the_assembly { open_assembly(tab) } else { choose(tab, "Open {name}") }
}

pub fn decide_in(tab: BrowserTab, name: Str, label: Str) {
  open(tab, name)
  choose(tab, label)
}

pub fn call_for(tab: BrowserTab, name: Str, winner: Str) {
  decide_in(tab, name, "Call it for {winner}")
}

pub fn call_leader(tab: BrowserTab, name: Str) {
  open(tab, name)
  tab.click(css(".choices .call"))
  wait(1s)
}

// Calls it, runs the clock, and opens it again.
pub fn call_and_run(tab: BrowserTab, name: Str, winner: Str, minutes: Int) {
  call_for(tab, name, winner)
  run_for(tab, minutes)
  open(tab, name)
}

pub fn watch(tab: BrowserTab, seat: Str) {
  for label in ["Open {seat}", "Watch"] { choose(tab, label) }
}

pub fn shown(tab: BrowserTab, selector: Str) -> List<Text> { tab.texts(css(selector)) }

// Returns the lines of the card that match `part`, or no lines if it isn't in the queue.
pub fn card_of(tab: BrowserTab, name: Str, part: Str = "*") -> List<Text> {
  place = shown(tab, ".entry strong").find(name) else return []
  shown(tab, "li:nth-child({place + 1}) > .entry > {part}")
}

pub fn first_card(tab: BrowserTab) -> List<Text> {
  shown(tab, "li:first-child > .entry > :is(.reason, strong)")
}

// Returns the seat's row in the review.
pub fn result_of(tab: BrowserTab, seat: Str) -> List<Text> {
  row = shown(tab, ".results tbody strong").find(seat) else panic("no row for {seat}")
  shown(tab, ".results tbody tr:nth-child({row + 1}) > *")[1..]
}

pub fn watched(tab: BrowserTab) -> List<Text> { shown(tab, ".watching ~ strong") }

const save_key = "night"

pub fn stored_text(tab: BrowserTab) -> Text? { tab.stored(:local, save_key) }

// Writes the save as another tab would. If that isn't heard, this tab has to find it for itself.
pub fn save_elsewhere(tab: BrowserTab, text: Str?, is_heard: Bool = true) {
  tab.store(:local, save_key, text, is_heard: is_heard)
}

// Puts this save in storage, and opens the page again.
pub fn reload_from(tab: BrowserTab, text: Str?) {
  save_elsewhere(tab, text, is_heard: false)
  tab.reload()
}

// All of the night follows from these, and the page checks that after each event.
pub data Progress { night: Int, minute: Int, moves: List<SavedMove> }
pub Progress is Json

// Returns none if nothing has been saved.
pub fn stored_progress(tab: BrowserTab) -> Progress? { json.decode<Progress>(try stored_text(tab)) }

pub fn stored_moves(tab: BrowserTab) -> List<SavedMove> { stored_progress(tab)?.moves else [] }
