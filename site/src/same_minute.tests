// A race's reports in one minute are seen together, so nothing goes by what stood between them.
import test_tabs
import ./editor {
  call_and_run, card_of, choose, reload_from, result_of, see_review, shown, sit_down, sit_down_at,
  stored_moves,
}

with test_tabs

test "a race that was certain only between two reports is scored from when the desk showed it" {
  tab = sit_down_at(8659, 91)
  choose(tab, "Open Ashcombe")
  expect shown(tab, ".clock time, .need .figure") == ["11:31 PM", "75.1%"]
  call_and_run(tab, "Ashcombe", "Yusuf Varga", 1)
  expect card_of(tab, "Ashcombe").first() == "Suspicious update"
  choose(tab, "Set it aside")
  choose(tab, "Open Ashcombe")
  expect shown(tab, ".need .figure") == ["73.7%"] and card_of(tab, "Ashcombe").is_empty()

  see_review(tab)
  expect result_of(tab, "Ashcombe")[1..] == ["11:31 PM", "12:09 AM", "", "Right, 38 min early"]
  expect shown(tab, ".stats dd").last() == "38"
}

test "the review gives the minute at which the desk first showed Certain" {
  (night, seat, time) = each((1363, "Skarrow", "11:58 PM"), (2036, "Larkfield", "11:28 PM"))
  tab = sit_down_at(night, 0)
  see_review(tab)
  expect result_of(tab, seat)[2] == time
}

test "a call doesn't weaken from a best that was never on the screen" {
  tab = sit_down_at(41, 39)
  call_and_run(tab, "Kingsmead", "Nadia Yardley", 1)
  expect shown(tab, ".clock time, .need .figure") == ["10:40 PM", "59.4%"]
  expect card_of(tab, "Kingsmead").first() == "Suspicious update"
  choose(tab, "Set it aside")
  choose(tab, "Open Kingsmead")
  expect shown(tab, ".need .figure") == ["65.6%"] and card_of(tab, "Kingsmead").is_empty()
}

// An earlier version of the page wrote this save, and took the call to have weakened.
test "a save opens with all of its moves, even a Stand by that wouldn't be offered now" {
  moves = [
    `{"minute":211,"race":3,"decision":{"call":"upland"}}`,
    `{"minute":212,"race":3,"decision":{"rule":[8,"set_aside"]}}`,
    `{"minute":212,"race":3,"decision":"stand_by"}`,
  ]
  old_save = `{"night":8659,"minute":212,"moves":[` + moves.join(",") + `],"started":1}`
  tab = sit_down()
  reload_from(tab, old_save)
  choose(tab, "Open Ashcombe")
  expect shown(tab, ".prompt h3, .choices button, .need .figure")
    == ["You called it for Yusuf Varga at 11:31 PM", "Retract the call", "73.7%"]
  choose(tab, "Skip ahead")
  expect stored_moves(tab).map(move => move.decision)
    == [:call(:upland), :rule(8, :set_aside), :stand_by]
}
