// What the desk shows and asks about the Assembly.
import test_tabs { BrowserTab, css, wait }
import ./editor {
  call_and_run, call_for, call_leader, card_of, choose, decide_in, first_card, open_assembly,
  reload_from, run_for, run_to_end, see_review, shown, sit_down, sit_down_at, start_night,
  stored_text, the_assembly,
}
import ./night/names { places }

with test_tabs

// Opens the Assembly, and returns the time, its outlook and each party's need.
fn outlook(tab: BrowserTab) -> List<Text> {
  open_assembly(tab)
  shown(tab, ".clock time, .outlook, .needs li")
}

fn deciding_row(tab: BrowserTab) -> List<Text> {
  expect tab.count(css(".ladder .deciding")) == 1
  shown(tab, ".ladder tbody tr:nth-child(8) :is(button, span, small)")
}

// Opens the Assembly, and returns what it offers.
fn choices(tab: BrowserTab) -> List<Text> {
  open_assembly(tab)
  shown(tab, ".choices button")
}

// The review's title, its four figures and the Assembly's line.
const review_lines = ".review h2, .stats dd, .assembly dd"

test "the headline opens the Assembly, which lists every race by safety" {
  tab = sit_down()
  expect outlook(tab) == [
    "10:00 PM",
    "Too soon",
    "Harbor needs 8 of the 15 seats still open",
    "Upland needs 8 of the 15 seats still open",
  ]
  expect shown(tab, ".race h2") == ["The Assembly"] and card_of(tab, "The Assembly").is_empty()
  seats = shown(tab, ".ladder tbody button")
  expect seats.size == 15 and seats[0] == "Ashcombe" and seats[13..] == ["Dunmarsh", "The Ness"]
  expect deciding_row(tab)
    == ["Tern Bay", "Deciding seat", "Too soon", "Upland", "Quill needs 51.0%"]
  expect choices(tab) == ["Call it for Upland"] and shown(tab, ".urged").is_empty()

  tab.click(css(".ladder button", text: "Tern Bay"))
  expect shown(tab, ".race h2, .need .figure") == ["Tern Bay", "51.0%"]
}

test "the deciding seat is marked in the list, and on its card alone" {
  tab = sit_down_at(4, 92)
  expect outlook(tab) == [
    "11:32 PM",
    "Shaky for Upland",
    "Harbor needs 5 of the 10 seats still open",
    "Upland needs 6 of the 10 seats still open",
  ]
  expect deciding_row(tab)
    == ["Port Ives", "Deciding seat", "Shaky lead", "Upland", "Ibarra needs 58.5%"]
  expect card_of(tab, "Port Ives").last() == "Deciding seat"
  expect tab.count(css(".entry .deciding")) == 1
}

// Kingsmead ends in a tie at 11:44 PM.
test "a final tie can leave neither party able to win" {
  tab = sit_down_at(1547, 151)
  expect outlook(tab)[..3] == ["12:31 AM", "Too soon", "Harbor can't reach eight"]
  expect shown(tab, ".choices button").is_empty()
  run_for(tab, 11)
  expect outlook(tab)
    == ["12:42 AM", "No majority", "Harbor can't reach eight", "Upland can't reach eight"]
  expect deciding_row(tab) == ["Kingsmead", "Deciding seat", "Tied", "Nobody leads"]
  expect card_of(tab, "The Assembly").is_empty()
}

test "eight called seats don't call the Assembly, even in a save from when they did" {
  tab = sit_down()
  seats = [0, 2, 4, 8, 9, 11, 13, 14]
  moves = seats.map(id => `{"minute":120,"race":` + "{id}" + `,"decision":{"call":"upland"}}`)
  old_save = `{"night":4,"minute":120,"moves":[` + moves.join(",") + `],"started":0}`
  if each(false, true) {
    reload_from(tab, old_save)
  } else {
    for id in seats { call_leader(tab, places[id].name) }
  }

  expect stored_text(tab) == old_save and shown(tab, ".total strong") == ["0", "8"]
  expect shown(tab, ".headline") == ["8 seats win the Aldermere Assembly · 7 uncalled"]
  expect outlook(tab)[1] == "Too soon" and choices(tab) == ["Call it for Upland"]
}

test "nine called and certain seats still leave the Assembly for the editor to call" {
  tab = sit_down()
  run_to_end(tab)
  seats = [
    "High Fell", "Tern Bay", "Ashcombe", "Ironvale", "Larkfield", "Old Alder", "Millrace",
    "Wyeford", "Port Ives",
  ]
  for seat in seats { call_leader(tab, seat) }
  expect shown(tab, ".total.harbor :is(strong, small)") == ["9", "9 certain"]
  expect shown(tab, ".headline") == ["8 seats win the Aldermere Assembly · 6 uncalled"]
  expect first_card(tab) == ["Certain", "The Assembly"]
  expect shown(tab, ".race h2, .prompt h3, .prompt p, .urged") == [
    "The Assembly",
    "Harbor can't be caught",
    "Eight races are each certain for it.",
    "Call it for Harbor",
  ]
}

test "the Assembly is queued ahead of races with its reason, and a wait lasts until it changes" {
  tab = sit_down_at(4, 92)
  queue = shown(tab, ".entry strong")
  place = queue.find("The Assembly") else panic("it isn't in the queue")
  expect queue[place - 1..place + 2] == ["The Ness", "The Assembly", "Saltings"]
  expect card_of(tab, "The Assembly")[2..]
    == ["Shaky for Upland", "Upland needs 6 of the 10 seats still open"]
  expect choices(tab) == ["Call it for Upland", "Wait"]

  choose(tab, "Wait")
  run_for(tab, 45)
  expect outlook(tab)[..2] == ["12:17 AM", "Shaky for Upland"]
  expect shown(tab, ".caveat") == ["You're waiting for its outlook to change."]
  expect card_of(tab, "The Assembly").is_empty()
  run_for(tab, 1)
  expect outlook(tab)[..2] == ["12:18 AM", "Too soon"] and card_of(tab, "The Assembly").is_empty()
  run_for(tab, 8)
  expect outlook(tab)[..2] == ["12:26 AM", "Shaky for Upland"]
  expect card_of(tab, "The Assembly").first() == "Shaky lead"
}

test "a call makes the headline but no seat, and comes back first when it weakens" {
  tab = sit_down_at(4, 92)
  call_for(tab, the_assembly, "Upland")
  expect shown(tab, ".headline") == ["Your desk calls the Assembly for Upland"]
  expect shown(tab, ".total strong") == ["0", "0"] and choices(tab) == ["Retract the call"]
  expect shown(tab, ".prompt h3") == ["You called it for Upland at 11:32 PM"]
  run_for(tab, 46)
  expect outlook(tab)[0] == "12:18 AM" and first_card(tab) == ["Call weakened", "The Assembly"]
  expect tab.is_visible("Your call for the Assembly has weakened.")
  expect shown(tab, ".headline") == ["Your desk calls the Assembly for Upland · Call weakened"]
  expect choices(tab) == ["Retract the call", "Stand by it"]
  expect shown(tab, ".prompt h3, .prompt p")
    == ["Your call for Upland has weakened", "Upland no longer has a large lead in eight races."]
  expect deciding_row(tab)
    == ["Larkfield", "Deciding seat", "Too soon", "Upland", "Marlowe needs 52.3%"]

  // Upland still leads in eight races, but the outlook on its card is no longer for a party.
  expect tab.count(css(".choices.upland")) == 1
  expect shown(tab, "li:first-child > .entry.nobody > .lead") == ["Too soon"]
}

// The call for Upland has been stood by, and a suspicious report has just come from Larkfield.
fn slip_in_larkfield() -> BrowserTab {
  tab = sit_down_at(4, 92)
  call_for(tab, the_assembly, "Upland")
  run_for(tab, 46)
  decide_in(tab, the_assembly, "Stand by it")
  run_for(tab, 8)
  choose(tab, "Open Larkfield")
  tab
}

test "losing what a suspicious report gave weakens the call only if the report was kept" {
  (tab, is_kept) = (slip_in_larkfield(), each(false, true))
  if is_kept {
    for label in ["Keep it in", "Open Larkfield", "Set aside Foundry Row, mail"] {
      choose(tab, label)
    }
  } else {
    choose(tab, "Set it aside")
  }

  expect card_of(tab, "The Assembly").first() == if is_kept { some("Call weakened") } else { none }
}

test "a call falls from likely when a report is set aside, but only if that was first kept" {
  (tab, is_kept) = (sit_down_at(47, 54), each(false, true))
  open_assembly(tab)
  expect shown(tab, ".clock time, .prompt h3")
    == ["10:54 PM", "Upland has a majority that may not last"]
  call_and_run(tab, the_assembly, "Upland", 1)
  if is_kept {
    decide_in(tab, "Ashcombe", "Keep it in")
    decide_in(tab, "Ashcombe", "Set aside Market Cross, mail")
  } else {
    decide_in(tab, "Ashcombe", "Set it aside")
  }

  choose(tab, "Open Ashcombe")
  expect tab.is_visible("Restore Market Cross, mail")
  expect outlook(tab)[0] == "10:55 PM"
  if is_kept {
    expect first_card(tab) == ["Call weakened", "The Assembly"]
    expect shown(tab, ".prompt p")[0] == "The figures no longer make Upland likely in eight races."
    expect shown(tab, ".urged") == ["Retract the call"]
  } else {
    expect card_of(tab, "The Assembly").is_empty()
    expect shown(tab, ".prompt h3") == ["You called it for Upland at 10:54 PM"]
  }
}

test "a wrong call can only be retracted, and the next one outlasts a reload" {
  tab = slip_in_larkfield()
  choose(tab, "Set it aside")
  run_for(tab, 25)
  expect outlook(tab) == [
    "12:51 AM",
    "Certain for Harbor",
    "Harbor has eight certain seats",
    "Upland can't reach eight",
  ]
  expect first_card(tab) == ["Call wrong", "The Assembly"]
  expect tab.is_visible("Your call for the Assembly is wrong.")
  expect shown(tab, ".headline") == ["Your desk calls the Assembly for Upland · Call wrong"]
  expect choices(tab) == ["Retract the call"]

  choose(tab, "Retract the call")
  expect shown(tab, ".headline") == ["8 seats win the Aldermere Assembly · 15 uncalled"]
  expect first_card(tab) == ["Certain", "The Assembly"]
  expect shown(tab, ".entry strong")[1] == "Skarrow" and choices(tab) == ["Call it for Harbor"]
  choose(tab, "Call it for Harbor")
  tab.reload()
  expect shown(tab, ".headline") == ["Your desk calls the Assembly for Harbor"]
  see_review(tab)
  graded = shown(tab, review_lines)
  expect graded[..5] == ["One call you'd like back", "0 of 15", "0", "0", "−900"]
  expect graded[5..] == [
    "Harbor won by 3 seats",
    "Harbor, 12:51 AM",
    "12:51 AM",
    "Right, after a wrong call",
    "−900",
  ]
}

test "a call is wrong from when its party can't reach eight, and skipping ahead stops there" {
  tab = sit_down_at(1547, 0)
  call_for(tab, the_assembly, "Upland")
  run_for(tab, 161)
  expect outlook(tab)[0] == "12:41 AM" and not tab.has_text(css(".headline"), "wrong")
  choose(tab, "Skip ahead")
  expect shown(tab, ".clock time") == ["12:42 AM"]
  expect first_card(tab) == ["Call wrong", "The Assembly"]
  see_review(tab)
  expect shown(tab, review_lines)[4..]
    == ["−900", "Nobody won", "Upland, 10:00 PM", "Never", "Wrong", "−900"]
}

// At 12:58 AM on night 55, a suspicious report gives Upland the lead in Kingsmead.
fn slip_in_kingsmead() -> BrowserTab {
  tab = sit_down_at(55, 160)
  call_for(tab, the_assembly, "Harbor")
  expect outlook(tab)[..2] == ["12:40 AM", "Likely for Harbor"]
  run_for(tab, 18)
  tab
}

test "a weakened call urges a ruling before a retraction, and can recover by it" {
  tab = slip_in_kingsmead()
  expect first_card(tab) == ["Call weakened", "The Assembly"]
  expect choices(tab) == ["Rule on Kingsmead", "Retract the call"]
  expect shown(tab, ".urged") == ["Rule on Kingsmead"]
  expect shown(tab, ".prompt p") == [
    "Harbor no longer leads in eight races.",
    "A suspicious report in Kingsmead awaits your ruling, so see to that first.",
  ]

  before = stored_text(tab)
  tab.press("b")
  if each(false, true) { tab.press("o") } else { tab.click("Rule on Kingsmead") }
  wait(1s)
  expect shown(tab, ".race h2") == ["Kingsmead"] and stored_text(tab) == before
  choose(tab, "Set it aside")
  expect outlook(tab)[1] == "Shaky for Harbor" and card_of(tab, "The Assembly").is_empty()
  expect shown(tab, ".headline") == ["Your desk calls the Assembly for Harbor"]
  expect shown(tab, ".caveat") == ["These figures leave out 1 report that you set aside."]
  see_review(tab)
  graded = shown(tab, review_lines)
  expect graded[..5] == ["The viewers are still waiting", "0 of 15", "0", "0", "162"]
  expect graded[5..]
    == ["Harbor won by 1 seat", "Harbor, 12:40 AM", "1:34 AM", "Right, 54 min early", "162"]
}

test "the call can be retracted at once, without the ruling" {
  tab = slip_in_kingsmead()
  decide_in(tab, the_assembly, "Retract the call")
  expect shown(tab, ".headline") == ["8 seats win the Aldermere Assembly · 15 uncalled"]
  expect first_card(tab) == ["Suspicious update", "Kingsmead"]
}

test "a certain Assembly is put in doubt by one report, even if that's kept" {
  tab = sit_down_at(13, 159)
  call_for(tab, the_assembly, "Upland")
  expect outlook(tab)[..2] == ["12:39 AM", "Certain for Upland"]
  expect shown(tab, ".prompt p") == ["The count has made it certain."]
  expect shown(tab, ".total strong") == ["0", "0"]
  run_for(tab, 18)
  expect outlook(tab) == [
    "12:57 AM",
    "Shaky for Upland",
    "Harbor needs 1 of the 1 seat still open",
    "Upland needs 1 of the 1 seat still open",
  ]
  expect first_card(tab) == ["Call weakened", "The Assembly"]
  for label in ["Rule on The Ness", "Keep it in"] { choose(tab, label) }
  expect shown(tab, ".race h2, .outlook, .choices button")
    == ["The Assembly", "Shaky for Upland", "Retract the call", "Stand by it"]
  see_review(tab)
  expect shown(tab, review_lines)[7] == "12:39 AM"
}

test "the review's title counts a missing or wrong Assembly call like a race's" {
  set_time_limit(120s)
  (wrong_calls, title) = each(
    (0, "The viewers are still waiting"),
    (1, "One call you'd like back"),
    (2, "A night of apologies"),
  )

  tab = sit_down()
  for _ in 0..wrong_calls {
    for label in ["Call it for Upland", "Retract the call"] { decide_in(tab, the_assembly, label) }
  }

  run_to_end(tab)
  for place in places { call_leader(tab, place.name) }

  choose(tab, "See how you did")
  expect shown(tab, ".review h2, .stats dd")
    == [title, "15 of 15", "0", "0", ["0", "−900", "−1,800"][wrong_calls]]
  expect shown(tab, ".assembly dd")[1] == "—"
}

test "the usual keys decide the Assembly, and not in haste" {
  tab = sit_down_at(4, 92)
  tab.click(css(".headline"))
  tab.press("c")
  expect choices(tab) == ["Call it for Upland", "Wait"]
  for (key, next) in [("w", "Call it for Upland"), ("c", "Retract the call")] {
    tab.press(key)
    expect choices(tab) == [next]
  }

  tab.press("r")
  expect choices(tab) == ["Call it for Upland", "Wait"]
  choose(tab, "Call it for Upland")
  run_for(tab, 46)
  open_assembly(tab)
  tab.press("b")
  expect choices(tab) == ["Retract the call"]
}

test "two tabs share the Assembly's call, until a new night clears it" {
  first = sit_down_at(4, 0)
  call_for(first, the_assembly, "Upland")
  second = sit_down()
  call_for(second, "Ashcombe", "Bea Varga")
  for tab in [first, second] {
    expect shown(tab, ".total strong, .headline")
      == ["1", "Your desk calls the Assembly for Upland", "0"]
  }

  decide_in(second, the_assembly, "Retract the call")
  expect choices(first) == ["Call it for Upland"] and shown(first, ".total strong") == ["1", "0"]
  choose(first, "Call it for Upland")
  start_night(second, 4)
  expect shown(first, ".headline") == ["8 seats win the Aldermere Assembly · 15 uncalled"]
}

test "the help explains the Assembly" {
  tab = sit_down()
  choose(tab, "How it works")
  expect tab.has_text(css("dialog"), "The headline opens the Assembly")
  expect tab.has_text(
    css("dialog"),
    "It earns 3 points for each minute before it's certain, and a wrong one costs 900.",
  )
}

test "the Assembly and its review fit a phone, and what's pressed comes into sight" {
  set_time_limit(120s)
  tab = slip_in_kingsmead()
  wait(5s)  // The toast covers the foot of a phone until it goes.
  tab.resize(360, 640)
  open_assembly(tab)
  expect not tab.overflows_horizontally(css("html"))
  expect not tab.overflows_horizontally(css(".ladder"))
  for target in [".race h2", ".urged"] { expect is_in_sight(tab, target) }
  tab.click(css(".ladder tbody tr:last-child button"))
  wait(1s)
  expect shown(tab, ".race h2") != ["The Assembly"] and is_in_sight(tab, ".race h2")
  choose(tab, "How it works")
  expect is_in_sight(tab, "dialog h2")
  choose(tab, "Got it")
  see_review(tab)
  expect not tab.overflows_horizontally(css("html"))
}

fn is_in_sight(tab: BrowserTab, selector: Str) -> Bool {
  box = tab.bounding_box(css(selector))
  0.0 <= box.y and box.y + box.height <= 640.0
}
