import ../rules/votes { Party }

test "a night's number decides everything about it" {
  expect script_for(7) == script_for(7)
  expect script_for(7) != script_for(8)
}

test "no two candidates share a name" (night: u16) {
  seats = script_for(night).races.map(race => race.seat)
  expect Set.of(
    seats.map(seat => seat.harbor_candidate) + seats.map(seat => seat.upland_candidate)
  ).size == 30
}

test "every count ends final, and whoever was ever certain wins" (night: u16) {
  expect_certainty_holds(night)
}

// On this night, a suspicious report replaces a partial one in a race that was already certain.
test "a race whose certainty is put in doubt still ends the same way" {
  expect_certainty_holds(37_491)
}

fn expect_certainty_holds(night: Int) {
  var script = script_for(night), ever_certain = Set<(Size, Party)>()
  for dispatch in script.dispatches {
    edit race = script.races[dispatch.race]
    was_certain = race.count.outlook() == :certain
    expect dispatch.minute > 0 and race.receive(dispatch.batch, dispatch.report)
    if race.count.outlook() == :certain and race.count.leader() is some(party) {
      _ = ever_certain.add((dispatch.race, party))
    } else if was_certain {
      expect race.count.batches[dispatch.batch].is_suspicious()
    }
  }

  expect script.races.all(race => race.count.is_final())
  for (race, party) in ever_certain { expect script.races[race].count.leader() == party }
}
