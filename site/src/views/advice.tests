import ../rules/samples { likely_race, race_of, report }

expect on_race(race_of([])).detail == "No votes have been counted."
expect on_race(race_of([report(9, 9)])).detail == "The candidates are level."
expect on_race(race_of([report(9, 9)], size: 1)).detail == "The count has ended in a tie."
expect on_race(race_of([report(9, 8)], size: 1)).headline == "Ada Holt can't be caught"
expect on_race(race_of([report(9, 8)])).headline == "Too soon to say"
expect on_race(likely_race()).headline == "Ada Holt is likely, but not certain"

test "the advice follows a call as it falls apart" {
  var race = likely_race()
  expect race.decide(:call(:harbor), 65)
  expect on_race(race).headline == "You called it for Ada Holt at 9:05 PM"
  expect race.receive(1, report(500, 500, revision: 2))
  expect on_race(race).detail == "Ben Usher now needs 57.5% of what could remain, down from 65.0%."
  expect race.receive(2, report(350, 650))
  expect on_race(race).detail == "Ben Usher has drawn level."
  expect race.receive(3, report(40, 60, stage: :partial))
  expect on_race(race).detail == "Ben Usher now leads by 20."
  expect race.receive(3, report(400, 600, revision: 2))
  expect on_race(race).headline == "Your call for Ada Holt is wrong"
  expect on_race(race).detail == "Ben Usher leads by 200, and can't be caught."
}

test "a call isn't said to be certain while it's likely, or rests on a suspicious report" {
  var race = likely_race()
  unsure = "If the call weakens, it comes back to the top of the queue."
  expect race.decide(:call(:harbor), 65) and on_race(race).detail == unsure
  expect race.receive(2, report(900, 100)) and race.decide(:rule(2, :kept), 70)
  expect race.count.lead(:harbor) > race.count.most_out() and on_race(race).detail == unsure
  expect race.receive(2, report(900, 100, stage: :confirmed, revision: 2))
  expect on_race(race).detail == "The count has made it certain."
}
