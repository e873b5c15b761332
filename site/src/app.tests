// The clock, the queue, the open race, the tally and the keys.
import test_tabs { css, wait }
import ./editor {
  call_for, card_of, choose, result_of, run_for, see_review, shown, sit_down, sit_down_at,
}

with test_tabs

test "the example in README.md runs as shown" {
  tab = if each(false, true) { sit_down_at(4, 0) } else { sit_down() }
  expect tab.has_text(css(".prompt"), "It has 4,509 votes, but only 3,021 ballots were issued.")
  for seat in ["Dunmarsh", "Old Alder"] {
    expect shown(tab, ".race h2") == [seat]
    choose(tab, "Set it aside")
  }

  expect shown(tab, ".race h2, .outlook, .need h3, .need .figure, .expectation strong")
    == ["The Ness", "Likely", "Jonah Bellamy needs", "60.6%", "45.0%"]
  choose(tab, "Call it for Dara Moreau")
  see_review(tab)
  expect shown(tab, ".clock time") == ["12:52 AM"] and shown(tab, ".stats dd").last() == "100"
  expect result_of(tab, "The Ness")[2..] == ["11:40 PM", "", "Right, 100 min early"]
}

test "the clock runs only while the desk is live, at the chosen speed" {
  tab = sit_down()
  wait(10s)
  expect shown(tab, ".clock > *") == ["10:00 PM", "Paused"]
  tab.click("Go live")
  wait(10s)
  expect shown(tab, ".clock > *") == ["10:05 PM", "Live"]
  tab.click("5×")
  wait(4s)
  tab.click("Pause")
  wait(10s)
  expect shown(tab, ".clock > *") == ["10:15 PM", "Paused"]
}

test "left alone, every race ends certain and none is called" {
  tab = sit_down()
  tab.click("Go live")
  wait(10m)
  expect shown(tab, ".clock > *") == ["12:52 AM", "Final"]
  expect tab.count(css(".hexagon small", text: "Certain")) == 15
}

test "the shift starts at the top of the queue" {
  tab = sit_down()
  expect shown(tab, ".queue h2") == ["Needs you · 3"]
  expect shown(tab, ".entry strong") == ["Dunmarsh", "Old Alder", "The Ness"]
  expect shown(tab, "li:last-child > .entry > *")
    == ["Likely", "The Ness", "Dara Moreau +2,958", "13,998 could remain", "Bellamy needs 60.6%"]
  expect shown(tab, ".race h2") == ["Dunmarsh"]
}

test "each card says what the trailing candidate needs" {
  tab = sit_down()
  expect card_of(tab, "Dunmarsh", part: ".rival") == ["Rahman needs 61.6%"]
  expect card_of(tab, "Old Alder", part: ".rival") == ["Abara needs 51.5%"]
  expect card_of(tab, "The Ness", part: ".rival") == ["Bellamy needs 60.6%"]
  run_for(tab, 146)
  expect card_of(tab, "Larkfield", part: ".rival") == ["Marlowe needs a correction"]
  expect card_of(tab, "Skarrow", part: ".rival") == ["Reyes needs more than remain"]
  expect card_of(tab, "Eastmoor", part: ".rival") == ["Osei needs 79.1%"]
}

test "the map tints each race for its leader" {
  tab = sit_down()
  expect shown(tab, ".hexagon.harbor strong")
    == ["High Fell", "Ashcombe", "Eastmoor", "Larkfield", "Old Alder", "Wyeford"]
  expect tab.count(css(".hexagon.upland")) == 9
}

test "a race shows its votes, and what the trailing candidate needs" {
  tab = sit_down()
  tab.click(css("li:last-child > .entry"))
  expect shown(tab, ".outlook") == ["Likely"]
  expect shown(tab, ".candidate strong") == ["Jonah Bellamy", "Dara Moreau"]
  expect shown(tab, ".candidate .votes") == ["12,213", "15,171"]
  expect shown(tab, ".candidate .share") == ["44.6%", "55.4%"]
  expect shown(tab, ".need h3, .need p") == [
    "Jonah Bellamy needs",
    "60.6%",
    "That's 8,478 of the 13,998 ballots that could remain, to close a gap of 2,958.",
    "On past form and tonight's swing, they'd get about 45.0%.",
  ]
  expect tab.attribute(css(".harbor > .bar > div"), "style") == "width: 44.6%;"
  expect tab.attribute(css(".gauge .needed"), "style") == "left: 60.6%;"
  expect tab.attribute(css(".gauge .expected"), "style") == "width: 45%;"
}

// Foundry Row's clerk has swapped the columns of its mail, so its lead of 907 is really Marlowe's.
test "a candidate isn't written off on the strength of a suspicious report" {
  tab = sit_down_at(4, 146)
  choose(tab, "Open Larkfield")
  expect shown(tab, ".need h3, .need p") == [
    "Yusuf Marlowe needs",
    "A correction",
    "The gap is 1,057, and 0 ballots could remain.",
    "But a clerk is checking a suspicious report, which could close the gap.",
  ]
  expect tab.has_text(css(".chart"), "So can this one, until a suspicious report is checked.")

  run_for(tab, 50)
  expect shown(tab, ".need h3, .need p")
    == ["Rosa Sato needs", "More than remain", "The gap is 757, and 0 ballots could remain."]
  expect not tab.has_text(css(".chart"), "suspicious")
}

test "a race that the editor picked stays open while others join the queue" {
  tab = sit_down()
  choose(tab, "Open Skarrow")
  run_for(tab, 1)
  expect shown(tab, ".entry strong").has("Kingsmead")
  expect shown(tab, ".race h2") == ["Skarrow"]
}

test "skipping ahead stops at the next race to come up" {
  tab = sit_down()
  choose(tab, "Skip ahead")
  expect shown(tab, ".clock time") == ["10:01 PM"]
  expect shown(tab, ".entry strong") == ["Dunmarsh", "Old Alder", "Kingsmead", "The Ness"]
}

test "setting a report aside takes out its votes, until its correction replaces it" {
  tab = sit_down()
  expect tab.has_text(css(".prompt"), "It has 4,509 votes, but only 3,021 ballots were issued.")
  expect shown(tab, ".candidate .votes") == ["5,066", "10,381"]
  choose(tab, "Set it aside")
  expect tab.has_text(css(".prompt"), "It gives Harbor 33.1%, where 56.5% is usual.")
  choose(tab, "Open Dunmarsh")
  expect shown(tab, ".candidate .votes") == ["3,655", "7,283"]
  expect shown(tab, ".caveat") == ["These figures leave out 1 report that you set aside."]
  run_for(tab, 33)
  expect shown(tab, ".candidate .votes") == ["10,132", "16,357"]
  expect shown(tab, ".caveat").is_empty()
}

test "a correction isn't added to a report that was kept" {
  tab = sit_down()
  choose(tab, "Keep it in")
  expect shown(tab, ".prompt h3") == ["Amir Pryce has a lead that may not last"]
  run_for(tab, 33)
  expect shown(tab, ".candidate .votes") == ["10,132", "16,357"]
}

test "a race that's told to wait comes back with its next report" {
  tab = sit_down()
  choose(tab, "Open The Ness")
  choose(tab, "Wait")
  choose(tab, "Open The Ness")
  expect shown(tab, ".caveat") == ["You're waiting for its next report."]
  run_for(tab, 11)
  expect not shown(tab, ".entry strong").has("The Ness")
  run_for(tab, 1)
  expect shown(tab, ".entry strong").has("The Ness")
}

test "a double click decides only what the editor saw" {
  tab = sit_down()
  tab.click("Set it aside")
  wait(each(0ms, 300ms))
  tab.click("Set it aside")
  expect shown(tab, ".entry strong") == ["Old Alder", "The Ness"]
}

test "once the queue is clear, the next race comes up by itself" {
  tab = sit_down()
  for label in ["Set it aside", "Set it aside", "Call it for Dara Moreau"] { choose(tab, label) }
  expect tab.has_text(css(".queue"), "The queue is clear.")
  expect shown(tab, ".prompt h3") == ["You called it for Dara Moreau at 10:00 PM"]
  expect shown(tab, ".hexagon.called.upland strong") == ["The Ness"]
  run_for(tab, 1)
  expect shown(tab, ".race h2") == ["Kingsmead"]
}

test "calls build the tally, and a retraction takes its seat back" {
  tab = sit_down()
  call_for(tab, "The Ness", "Dara Moreau")
  call_for(tab, "Skarrow", "Kaia Kovac")
  call_for(tab, "Ashcombe", "Bea Varga")
  expect shown(tab, ".total strong") == ["1", "2"]
  expect shown(tab, ".headline") == ["8 seats win the Aldermere Assembly · 12 uncalled"]
  run_for(tab, 71)
  expect shown(tab, ".total small") == ["1 certain", "1 certain"]
  expect tab.count(css(".seat.harbor.certain:first-child")) == 1
  expect tab.count(css(".seat.upland:not(.certain)")) == 1
  choose(tab, "Skarrow, called for Upland")
  choose(tab, "Retract the call")
  expect shown(tab, ".total strong") == ["1", "1"]
}

test "the returns show each batch's report, or what could be in it" {
  tab = sit_down()
  expect shown(tab, ".returns tbody tr:first-child .batch > :is(span, small)") == [
    "1,411 – 3,098",
    "Suspicious",
    "Up to 5,441 out",
    "Usually 53.0% Upland",
    "Up to 2,906 out",
    "Usually 60.0% Harbor",
  ]
  expect shown(tab, ".returns tbody tr:last-child .batch > :is(span, small)")
    == ["494 – 1,234", "Complete", "826 – 2,257", "Complete", "200 – 396", "Up to 1,497 more"]
}

test "any report can be set aside from the returns, and restored" {
  tab = sit_down()
  choose(tab, "Open The Ness")
  choose(tab, "Set aside Three Wells, polling day")
  expect shown(tab, ".candidate .votes") == ["10,757", "12,658"]
  expect shown(tab, ".aside small") == ["Set aside, 4,268 out"]
  expect shown(tab, ".outlook") == ["Too soon"]
  choose(tab, "Restore Three Wells, polling day")
  expect shown(tab, ".candidate .votes") == ["12,213", "15,171"]
}

test "the wire has the newest report first" {
  tab = sit_down()
  expect shown(tab, ".wire li:first-child > *")
    == ["Port Ives", "Upland +133", "New Meadows, polling day", "10:00 PM"]
  run_for(tab, 33)
  expect shown(tab, ".wire li:first-child > *")
    == ["Dunmarsh Corrected", "Upland +138", "College Hill, early", "10:33 PM"]
}

// At 10:00 the lead of 2,958 is 19.0 below the middle, and the 13,998 out are 41.2 to each side.
test "the chart draws the open race" {
  tab = sit_down()
  choose(tab, "Open The Ness")
  expect tab.has_text(css(".chart p"), "The scale is stretched near a tie")
  expect (tab.attribute(css(".chart .lead"), "points") else "").ends_with(" 154.0,95.0")
  expect (tab.attribute(css(".chart .band"), "points") else "").contains(" 154.0,34.8 154.0,117.2 ")
  choose(tab, "Call it for Dara Moreau")
  choose(tab, "Open The Ness")
  run_for(tab, 10)
  expect tab.attribute(css(".chart .call"), "x1") == "154"
  expect tab.attribute(css(".chart circle"), "cx") == "164"
  expect (tab.attribute(css(".chart circle"), "cy") else "").starts_with("94.95")

  // Without this report the lead is 1,901, which is 15.2 below the middle.
  choose(tab, "Set aside Three Wells, polling day")
  expect (tab.attribute(css(".chart .lead"), "points") else "").ends_with(" 164.0,91.2")
}

test "the desk can be worked from the keyboard" {
  tab = sit_down()

  // The first key does nothing, since a suspicious report has to be ruled on before a call.
  for key in ["c", "s", "k", "c", "n", "w"] {
    tab.press(key)
    wait(1s)
  }

  expect shown(tab, ".hexagon.called strong") == ["The Ness"]
  expect shown(tab, ".clock time") == ["10:01 PM"] and shown(tab, ".entry").is_empty()
}

test "a key steps down the queue, and goes round" {
  tab = sit_down()
  for seat in ["Old Alder", "The Ness", "Dunmarsh"] {
    tab.press("j")
    expect shown(tab, ".race h2") == [seat]
  }
}

test "the help stops the clock, and keeps keys from the desk" {
  tab = sit_down()
  tab.press("p")
  choose(tab, "How it works")
  tab.press("s")
  wait(10s)
  choose(tab, "Got it")
  expect shown(tab, ".clock > *") == ["10:00 PM", "Paused"] and shown(tab, ".entry").size == 3
}

test "the help says what's urged, what's scored and which presses count" {
  tab = sit_down()
  choose(tab, "How it works")
  for words in [
    "It urges Call only at Likely or Certain.",
    "it urges Stand by it if the call is still Likely or Certain by the figures alone",
    "once all of a minute's reports are in",
    "only if you've moved to it by keyboard since your last decision",
    "a ruling on a report that came less than half a second ago",
  ] {
    expect tab.has_text(css("dialog"), words)
  }
}

test "the desk fits a phone, a tablet and a laptop" {
  set_time_limit(120s)
  tab = sit_down()
  for width in [360, 820, 1280] {
    tab.resize(width, 800)
    expect not tab.overflows_horizontally(css("html"))
  }
}

test "clicking at random breaks nothing" {
  set_time_limit(120s)
  sit_down().run_random_steps(150)
}
