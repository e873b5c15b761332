// What the desk shows and asks about the Assembly.
import test_tabs { BrowserTab, css, wait }
import ./editor { choose, run_for, shown, sit_down, start_night }

with test_tabs

fn open_assembly(tab: BrowserTab) {
  tab.click(css(".headline"))
  wait(1s)
}

// Opens the Assembly, and returns the time, its outlook and each party's need.
fn outlook(tab: BrowserTab) -> List<Text> {
  open_assembly(tab)
  shown(tab, ".clock time, .outlook, .needs li")
}

fn deciding_row(tab: BrowserTab) -> List<Text> {
  expect tab.count(css(".ladder .deciding")) == 1
  shown(tab, ".ladder tbody tr:nth-child(8) :is(button, span, small)")
}

fn card_of(tab: BrowserTab, name: Str) -> List<Text> {
  place = shown(tab, ".entry strong").find(name) else return []
  shown(tab, "li:nth-child({place + 1}) > .entry > *")
}

test "the headline opens the Assembly, which lists every race by safety" {
  tab = sit_down()
  expect outlook(tab) == [
    "10:00 PM",
    "Too soon",
    "Harbor needs 8 of the 15 seats still open",
    "Upland needs 8 of the 15 seats still open",
  ]
  expect shown(tab, ".race h2") == ["The Assembly"] and card_of(tab, "The Assembly").is_empty()
  seats = shown(tab, ".ladder tbody button")
  expect seats.size == 15 and seats[0] == "Ashcombe" and seats[13..] == ["Dunmarsh", "The Ness"]
  expect deciding_row(tab)
    == ["Tern Bay", "Deciding seat", "Too soon", "Upland", "Quill needs 51.0%"]

  tab.click(css(".ladder button", text: "Tern Bay"))
  expect shown(tab, ".race h2, .need .figure") == ["Tern Bay", "51.0%"]
}

test "the deciding seat is marked in the list, and on its card alone" {
  tab = sit_down()
  run_for(tab, 92)
  expect outlook(tab) == [
    "11:32 PM",
    "Shaky for Upland",
    "Harbor needs 5 of the 10 seats still open",
    "Upland needs 6 of the 10 seats still open",
  ]
  expect deciding_row(tab)
    == ["Port Ives", "Deciding seat", "Shaky lead", "Upland", "Ibarra needs 58.5%"]
  expect card_of(tab, "Port Ives").last() == "Deciding seat"
  expect tab.count(css(".entry .deciding")) == 1
}

// Kingsmead ends in a tie at 12:31 AM.
test "a final tie can leave neither party able to win" {
  tab = sit_down()
  start_night(tab, 1547)
  run_for(tab, 151)
  expect outlook(tab)[..3] == ["12:31 AM", "Too soon", "Harbor can't reach eight"]
  expect shown(tab, ".choices button").is_empty()
  run_for(tab, 11)
  expect outlook(tab)
    == ["12:42 AM", "No majority", "Harbor can't reach eight", "Upland can't reach eight"]
  expect deciding_row(tab) == ["Kingsmead", "Deciding seat", "Tied", "Nobody leads"]
  expect card_of(tab, "The Assembly").is_empty()
}
