// The seat tally, which only calls can build.
import ./race { Race }
import ./certainty { is_beyond_reach }
import ./votes { Party }

pub fn seats_called(races: [Race], party: Party) -> Size {
  claim result == races.count(race => race.call is some(made) and made.party == party)

  races.count(race => race.called_for() == party)
}

// Returns how many of the party's called seats are certain for it.
pub fn seats_certain(races: [Race], party: Party) -> Size {
  claim result == races.count(
    race => race.called_for() == party and is_beyond_reach(race.count.batches, party)
  )

  races.count(race => race.called_for() == party and race.has_certain_call())
}

pub fn seats_uncalled(races: [Race]) -> Size {
  claim result + seats_called(races, :harbor) + seats_called(races, :upland) == races.size

  races.count(race => race.call is none)
}

pub fn majority(races: [Race]) -> Size { races.size / 2 + 1 }

// Returns the races' ids as they sit along the tally. Harbor's calls fill it from the left and
// Upland's from the right, with the certain ones outermost.
pub fn seating(races: [Race]) -> List<Size> {
  ids: List<Size> = List.filled_by(races.size, id => id)
  ids.sorted_by(id => place_of(races[id]))
}

fn place_of(race: Race) -> Int {
  party = race.called_for() else return 0
  distance = if race.has_certain_call() { 2 } else { 1 }
  if party == :harbor { -distance } else { distance }
}
