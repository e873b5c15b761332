import ./samples { likely_race, race_of, report }

test "a seat is tallied when it's called, and not when it's certain" {
  var races = [
    race_of([report(400, 600)], size: 1),
    likely_race(),
    race_of([report(600, 400)], size: 1),
  ]
  expect seats_uncalled(races) == 3 and seats_certain(races, :upland) == 0

  expect races[0].decide(:call(:upland), 10) and races[1].decide(:call(:harbor), 10)
  expect seating(races) == [1, 2, 0]

  expect races[2].decide(:call(:harbor), 10)
  expect seats_called(races, :harbor) == 2 and seats_certain(races, :harbor) == 1
  expect seating(races) == [2, 1, 0]
}

test "a seat that's certain for the rival isn't certain for either party" {
  var races = [race_of([report(600, 400)], size: 2)]
  expect races[0].decide(:call(:harbor), 10) and races[0].receive(1, report(350, 650))
  expect races[0].count.outlook() == :certain and seats_called(races, :harbor) == 1
  expect seats_certain(races, :harbor) == 0 and seats_certain(races, :upland) == 0
}

test "a seat that rests on a suspicious report isn't certain until the clerk confirms it" {
  var races = [
    race_of([report(480, 520), report(900, 100)], size: 2),
    race_of([report(600, 400)], size: 1),
  ]
  expect races[0].decide(:rule(1, :kept), 10)
  expect races[0].decide(:call(:harbor), 10) and races[1].decide(:call(:harbor), 10)
  expect seats_certain(races, :harbor) == 1 and seating(races) == [1, 0]
  expect races[0].receive(1, report(900, 100, stage: :confirmed, revision: 2))
  expect seats_certain(races, :harbor) == 2
}
