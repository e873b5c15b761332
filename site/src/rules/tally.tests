import ./samples { likely_race, race_of, report }

test "a seat is tallied when it's called, and not when it's certain" {
  var races = [
    race_of([report(400, 600)], size: 1),
    likely_race(),
    race_of([report(600, 400)], size: 1),
  ]
  expect seats_uncalled(races) == 3 and seats_certain(races, :upland) == 0

  expect races[0].decide(:call(:upland), 10) and races[1].decide(:call(:harbor), 10)
  expect called_majority(races) is none
  expect seating(races) == [1, 2, 0]

  expect races[2].decide(:call(:harbor), 10)
  expect seats_called(races, :harbor) == 2 and seats_certain(races, :harbor) == 1
  expect called_majority(races) == Party.harbor
  expect seating(races) == [2, 1, 0]
}
