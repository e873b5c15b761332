import ./samples { likely_race, race_of, report }

expect queue_of([]).is_empty()

test "weakened calls come first, then suspicious reports, then the most decisive leads" {
  var weakened = likely_race()
  expect weakened.decide(:call(:harbor), 10)
  expect weakened.receive(1, report(500, 500, stage: :corrected, revision: 2))
  races = [
    race_of([report(510, 490)]),
    race_of([report(600, 400), report(600, 400)]),
    likely_race(),
    race_of([report(400, 600)], size: 1),
    race_of([report(900, 100)]),
    weakened,
  ]
  expect queue_of(races).map(entry => entry.race) == [5, 4, 3, 2, 1]
}
