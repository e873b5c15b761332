import ./samples {
  certain_race, close_race, doubtful_race, likely_race, mirrored, race_of, report, tied_race,
}

test "the outlook is the best that most races have for one party" {
  lost = mirrored(certain_race())
  expect control_of([certain_race(), lost, certain_race()]) == :certain(:harbor)
  expect control_of([certain_race(), lost, likely_race()]) == :likely(:harbor)
  expect control_of([certain_race(), lost, mirrored(doubtful_race())]) == :shaky(:upland)
  expect control_of([certain_race(), lost, close_race()]) == :too_soon
  expect control_of([certain_race(), lost, tied_race()]) == :no_majority
  expect control_of([certain_race(), close_race(), tied_race()]) == :too_soon
}

test "calling every seat changes nothing" {
  var races = [close_race(), close_race(), likely_race()]
  for edit race in races { expect race.decide(:call(:harbor), 10) }
  expect control_of(races) == :too_soon and need_of(races, :harbor) == :more(2)
}

test "a party's need leaves out its certain seats, and a final tie isn't open" {
  var races = [certain_race(), tied_race(), mirrored(likely_race())]
  expect seats_open(races) == 1
  expect need_of(races, :harbor) == :more(1) and need_of(races, :upland) == :out_of_reach
  expect races[1].decide(:rule(0, :set_aside), 10)
  expect seats_open(races) == 2 and need_of(races, :upland) == :more(2)
  expect need_of([certain_race(), certain_race(), tied_race()], :harbor) == :has_majority
}

test "races go by outlook and then by need, from Harbor's safest to Upland's" {
  needs_every_ballot = race_of([report(1000, 0)], size: 2)
  needs_correction = race_of([report(480, 520), report(900, 100)], size: 2)
  safest_first = [
    certain_race(),
    likely_race(),
    needs_correction,
    needs_every_ballot,
    doubtful_race(),
    race_of([report(550, 450)]),
    close_race(),
  ]
  races = safest_first.map(mirrored) + [tied_race()] + safest_first.reversed()
  expect by_safety(races) == [14, 13, 12, 11, 10, 9, 8, 7, 6, 5, 4, 3, 2, 1, 0]
  expect deciding_seat(races) == 7
}

test "equals keep the map's order on both sides, however big a certain lead is" {
  landslide = race_of([report(670, 330)], size: 1)
  races = [
    mirrored(landslide),
    race_of([]),
    certain_race(),
    mirrored(certain_race()),
    tied_race(),
    landslide,
    mirrored(landslide),
  ]
  expect by_safety(races) == [2, 5, 1, 4, 0, 3, 6]
}
