import ./samples { certain_race, close_race, doubtful_race, likely_race, mirrored, race_of, report }

expect queue_of([], Assembly(), none).is_empty()

test "weakened calls come first, then suspicious reports, then the most decisive leads" {
  var weakened = likely_race()
  expect weakened.decide(:call(:harbor), 10)
  expect weakened.receive(1, report(500, 500, stage: :corrected, revision: 2))
  races = [
    race_of([report(510, 490)]),
    race_of([report(600, 400), report(600, 400)]),
    likely_race(),
    race_of([report(400, 600)], size: 1),
    race_of([report(900, 100)]),
    weakened,
  ]
  expect queue_of(races, Assembly(), none).map(entry => entry.contest)
    == [:race(5), :race(4), :race(3), :race(2), :race(1)]
}

test "the Assembly goes ahead of the races that have its reason" {
  races = [likely_race(), certain_race(), mirrored(certain_race())]
  expect queue_of(races, Assembly(), none).map(entry => entry.contest)
    == [:race(1), :race(2), :assembly, :race(0)]
}

test "a weakened Assembly comes first, and sends the editor to the queue's first race to rule on" {
  var races = [likely_race(), likely_race(), likely_race(), likely_race(), race_of([])]
  var assembly = Assembly()
  expect assembly.decide(:call(:harbor), races, 10)
  for id in [1, 2] { expect races[id].decide(:call(:harbor), 10) }
  expect races[0].receive(2, report(300, 700))
  expect race_to_rule_on(races, assembly, none) is none

  expect races[1].receive(1, report(500, 500, revision: 2))
  expect races[2].receive(2, report(200, 800))
  expect queue_of(races, assembly, none).map(entry => entry.contest)
    == [:assembly, :race(1), :race(2), :race(0), :race(3)]
  expect race_to_rule_on(races, assembly, none) == 2

  // A watched race goes behind all three weakened calls, and keeps its place if it's one of them.
  expect order(races, assembly, 3) == [:assembly, :race(1), :race(2), :race(3), :race(0)]
  expect order(races, assembly, 2) == order(races, assembly, none)
  expect race_to_rule_on(races, assembly, 0) == 2
}

fn order(races: [Race], assembly: Assembly, watched: Size?) -> List<Contest> {
  queue_of(races, assembly, watched).map(entry => entry.contest)
}

test "a watched race goes ahead of suspicious reports and the Assembly, with or without a reason" {
  races = [likely_race(), certain_race(), doubtful_race(), close_race(), likely_race()]
  expect order(races, Assembly(), none) == [:race(2), :race(1), :assembly, :race(0), :race(4)]
  expect order(races, Assembly(), 4) == [:race(4), :race(2), :race(1), :assembly, :race(0)]
  expect order(races, Assembly(), 3) == [Contest.race(3)] + order(races, Assembly(), none)
  expect queue_of(races, Assembly(), 4)[0].reason == Reason.likely
  expect queue_of(races, Assembly(), 3)[0].reason is none
}

test "the Assembly sends the editor to the watched race, if that's the first with a report" {
  var races = [likely_race(), likely_race(), likely_race()], assembly = Assembly()
  expect assembly.decide(:call(:harbor), races, 10)
  for id in [0, 1] { expect races[id].receive(2, report(200, 800)) }
  expect race_to_rule_on(races, assembly, none) == 0 and race_to_rule_on(races, assembly, 2) == 0
  expect race_to_rule_on(races, assembly, 1) == 1
}
