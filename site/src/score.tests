// The review at the end of a night, and its score.
import test_tabs { css, wait }
import ./editor {
  call_for, call_leader, choose, result_of, run_to_end, see_review, shown, sit_down, start_night,
  the_assembly,
}
import ./night/names { places }

with test_tabs

// The Ness is certain at 11:40, with a lead of 4,962 and 3,837 out. Ironvale flips at 12:18.
test "the review scores early calls, and counts a wrong one even if it's retracted" {
  tab = sit_down()
  call_for(tab, "The Ness", "Dara Moreau")
  call_for(tab, "Ironvale", "Sam Lindqvist")
  see_review(tab)
  expect shown(tab, ".review > header > *")
    == ["Night 4 · Harbor won 9, Upland 6", "One call you'd like back"]
  expect shown(tab, ".stats dd") == ["1 of 15", "100", "1", "−200"]
  expect shown(tab, ".stats dt")[2] == "Wrong calls, at −300 each"
  expect result_of(tab, "The Ness")
    == ["Dara Moreau +5,268", "10:00 PM", "11:40 PM", "", "Right, 100 min early"]
  expect result_of(tab, "Ironvale") == ["Femi Underhill +179", "10:00 PM", "12:18 AM", "", "Wrong"]
  expect tab.attribute(css(".upland > .span"), "style") == "left: 0%; right: 42%;"

  for label in [
    "Ironvale, called for Upland, call wrong",
    "Retract the call",
    "Call it for Femi Underhill",
    "See how you did",
  ] {
    choose(tab, label)
  }

  expect shown(tab, ".stats dd") == ["2 of 15", "100", "1", "−200"]
  expect result_of(tab, "Ironvale").last() == "Right, after a wrong call"
}

test "setting a true report aside doesn't change who really won" {
  tab = sit_down()
  run_to_end(tab)
  for label in [
    "Open Old Alder",
    "Set aside Market Cross, mail",
    "Call it for Tess Abara",
    "See how you did",
  ] {
    choose(tab, label)
  }

  expect result_of(tab, "Old Alder").last() == "Wrong"
}

test "calling every race and the Assembly brings up the review" {
  tab = sit_down()
  run_to_end(tab)
  for _ in 0..16 {
    tab.click(css(".choices .call"))
    wait(2s)
  }

  expect shown(tab, ".total strong") == ["9", "6"]
  expect shown(tab, ".headline") == ["Your desk calls the Assembly for Harbor"]
  expect shown(tab, ".review h2") == ["Never wrong, seldom first"]
  expect shown(tab, ".stats dd") == ["15 of 15", "0", "0", "0"]
}

test "a night with no wrong call is first if it averages 30 minutes early for each race" {
  set_time_limit(120s)
  (fourth, title, score) =
    each(("The Ness", "First, and right", "452"), ("Wyeford", "Never wrong, seldom first", "448"))
  tab = sit_down()
  early = ["High Fell", "Larkfield", "Ashcombe", fourth]
  for seat in early { call_leader(tab, seat) }
  run_to_end(tab)
  for place in places.filter(place => not early.has(place.name)) { call_leader(tab, place.name) }
  call_for(tab, the_assembly, "Harbor")
  wait(2s)
  expect shown(tab, ".review h2, .stats dd") == [title, "15 of 15", score, "0", score]
}

test "a new night closes the review, whichever tab starts it" {
  set_time_limit(120s)
  tab = sit_down()
  see_review(tab)
  other = sit_down()
  expect tab.count(css(".review")) == 1
  start_night(each(tab, other), 11)
  other.close()
  expect tab.count(css(".review")) == 0 and shown(tab, ".clock > *") == ["10:00 PM", "Paused"]

  run_to_end(tab)
  expect tab.count(css(".review")) == 0
}
