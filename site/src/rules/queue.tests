import ./samples { certain_race, likely_race, mirrored, race_of, report }

expect queue_of([], Assembly()).is_empty()

test "weakened calls come first, then suspicious reports, then the most decisive leads" {
  var weakened = likely_race()
  expect weakened.decide(:call(:harbor), 10)
  expect weakened.receive(1, report(500, 500, stage: :corrected, revision: 2))
  races = [
    race_of([report(510, 490)]),
    race_of([report(600, 400), report(600, 400)]),
    likely_race(),
    race_of([report(400, 600)], size: 1),
    race_of([report(900, 100)]),
    weakened,
  ]
  expect queue_of(races, Assembly()).map(entry => entry.contest)
    == [:race(5), :race(4), :race(3), :race(2), :race(1)]
}

test "the Assembly goes ahead of the races that have its reason" {
  races = [likely_race(), certain_race(), mirrored(certain_race())]
  expect queue_of(races, Assembly()).map(entry => entry.contest)
    == [:race(1), :race(2), :assembly, :race(0)]
}

test "a weakened Assembly comes first, and sends the editor to the queue's first unruled report" {
  var races = [likely_race(), likely_race(), likely_race(), likely_race(), race_of([])]
  var assembly = Assembly()
  expect assembly.decide(:call(:harbor), races, 10)
  for id in [1, 2] { expect races[id].decide(:call(:harbor), 10) }
  expect races[0].receive(2, report(300, 700))
  expect race_to_rule_on(races, assembly) is none

  expect races[1].receive(1, report(500, 500, revision: 2))
  expect races[2].receive(2, report(200, 800))
  expect queue_of(races, assembly).map(entry => entry.contest)
    == [:assembly, :race(1), :race(2), :race(0), :race(3)]
  expect race_to_rule_on(races, assembly) == 2
}
