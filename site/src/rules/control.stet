// Who controls the Assembly, going by the counts and the editor's rulings. No call comes into it.
import ./certainty { could_remain, is_beyond_reach, is_in_doubt, lead_in }
import ./count { Count, Outlook }
import ./race { Race }
import ./tally { majority }
import ./votes { Party, whole }

// The Assembly's outlook.
pub type Control = too_soon | no_majority | shaky(Party) | likely(Party) | certain(Party)

// How firmly a party holds one seat, or a majority, from the worst to the best. By the outlook, a
// suspicious report turns likely into shaky, and by the figures it doesn't. A race's own call goes
// by `Footing`, which says how the two differ.
pub type Step = not_leading | leading | shaky | likely | certain

// What a party needs beyond its certain seats.
pub type Need = has_majority | more(seats: Int) | out_of_reach

// Rule 3 of README.md, for claims.
pub spec fn has_certain_majority(races: [Race], party: Party) -> Bool {
  races.count(race => is_beyond_reach(race.count.batches, party)) * 2 > races.size
}

// The party can still win the seat unless it's certain for the rival, or has ended in a tie.
pub spec fn is_within_reach(count: Count, party: Party) -> Bool {
  is_final_tie = lead_in(count.batches, party) == 0
    and count.batches.sum(could_remain) == 0
    and not count.batches.any(is_in_doubt)
  not is_beyond_reach(count.batches, party.rival()) and not is_final_tie
}

pub spec fn can_reach_majority(races: [Race], party: Party) -> Bool {
  races.count(race => is_within_reach(race.count, party)) * 2 > races.size
}

spec fn seats_led(races: [Race], party: Party) -> Int {
  races.count(race => lead_in(race.count.batches, party) > 0)
}

spec fn seats_with(races: [Race], party: Party, outlooks: [Outlook]) -> Int {
  races.count(race => race.count.lead(party) > 0 and outlooks.has(race.count.outlook()))
}

pub spec fn most_races_are(races: [Race], party: Party, outlooks: [Outlook]) -> Bool {
  seats_with(races, party, outlooks) * 2 > races.size
}

pub fn seat_step_by_outlook(count: Count, party: Party) -> Step {
  claim (result == :certain) == is_beyond_reach(count.batches, party)
  claim (result == :not_leading) == (count.lead(party) <= 0)

  if count.lead(party) <= 0 { return :not_leading }
  match count.outlook() {
    :certain => :certain
    :likely => :likely
    :shaky => :shaky
    :no_votes | :open | :tied => :leading
  }
}

// Returns the best step that a party has reached in most seats, given its step in each.
pub fn majority_step(steps: [Step]) -> Step {
  claim every step: Step {
    if step != :not_leading {
      (Int(result) >= Int(step)) == (steps.count(held => Int(held) >= Int(step)) * 2 > steps.size)
    }
  }

  for step in [Step.certain, :likely, :shaky, :leading] {
    if steps.count(held => Int(held) >= Int(step)) * 2 > steps.size { return step }
  }

  :not_leading
}

// Returns the party that leads in most races.
pub fn leader_of(races: [Race]) -> Party? {
  claim every party: Party {
    (result == party) == (races.count(race => race.count.lead(party) > 0) * 2 > races.size)
  }

  claim if result is some(party) { can_reach_majority(races, party) }

  proof leads_are_within_reach(races, :harbor)
  proof leads_are_within_reach(races, :upland)
  Party.all.first_where(party => races.count(race => race.count.lead(party) > 0) >= majority(races))
}

pub fn control_of(races: [Race]) -> Control {
  claim every party: Party {
    (result == :certain(party)) == has_certain_majority(races, party)
  }

  claim every party: Party {
    (result == :certain(party) or result == :likely(party))
      == most_races_are(races, party, [:certain, :likely])
  }

  claim every party: Party {
    (result.party() == party) == most_races_are(races, party, [:certain, :likely, :shaky])
  }

  claim if result.party() is some(party) { leader_of(races) == party }
  claim (result == :no_majority) == (every party: Party { not can_reach_majority(races, party) })

  proof leads_are_within_reach(races, :harbor)
  proof leads_are_within_reach(races, :upland)

  match (majority_step_by_outlook(races, :harbor), majority_step_by_outlook(races, :upland)) {
    (:certain, _) => :certain(:harbor)
    (:likely, _) => :likely(:harbor)
    (:shaky, _) => :shaky(:harbor)
    (_, :certain) => :certain(:upland)
    (_, :likely) => :likely(:upland)
    (_, :shaky) => :shaky(:upland)
    else => if Party.all.all(party => need_of(races, party) == :out_of_reach) {
      :no_majority
    } else {
      :too_soon
    }
  }
}

fn majority_step_by_outlook(races: [Race], party: Party) -> Step {
  claim (result == :certain) == has_certain_majority(races, party)
  claim (result is :certain | :likely) == most_races_are(races, party, [:certain, :likely])
  claim (result is :certain | :likely | :shaky)
    == most_races_are(races, party, [:certain, :likely, :shaky])
  claim (result != :not_leading) == (seats_led(races, party) * 2 > races.size)

  steps = races.map(race => seat_step_by_outlook(race.count, party))
  prove steps.count(held => Int(held) >= Int(Step.leading)) == seats_led(races, party)
  prove steps.count(held => Int(held) >= Int(Step.certain))
    == races.count(race => is_beyond_reach(race.count.batches, party))
  prove steps.count(held => Int(held) >= Int(Step.likely))
    == seats_with(races, party, [:certain, :likely])
  prove steps.count(held => Int(held) >= Int(Step.shaky))
    == seats_with(races, party, [:certain, :likely, :shaky])
  majority_step(steps)
}

proof fn leads_are_within_reach(races: [Race], party: Party) {
  claim seats_led(races, party) <= races.count(race => is_within_reach(race.count, party))
  claim seats_led(races, party) + seats_led(races, party.rival()) <= races.size

  if races.size > 0 { leads_are_within_reach(races[1..], party) }
}

pub fn Control.party(self) -> Party? {
  match self {
    :shaky(party) | :likely(party) | :certain(party) => party
    :too_soon | :no_majority => none
  }
}

pub fn seats_open(races: [Race]) -> Size {
  claim result == races.count(
    race => is_within_reach(race.count, :harbor) and is_within_reach(race.count, :upland)
  )

  races.count(race => race.count.outlook() is not :certain | :tied)
}

pub fn need_of(races: [Race], party: Party) -> Need {
  claim (result == :has_majority) == has_certain_majority(races, party)
  claim (result == :out_of_reach) == not can_reach_majority(races, party)
  claim if result is :more(seats) {
    seats + races.count(race => is_beyond_reach(race.count.batches, party)) == races.size / 2 + 1
  }

  proof reach_is_certain_or_open(races, party)
  short = majority(races) - races.count(race => race.count.is_certain_for(party))
  if short <= 0 { return :has_majority }
  if short > seats_open(races) { :out_of_reach } else { :more(short) }
}

proof fn reach_is_certain_or_open(races: [Race], party: Party) {
  claim races.count(race => is_within_reach(race.count, party))
    == races.count(race => is_beyond_reach(race.count.batches, party)) + races.count(
      race => is_within_reach(race.count, :harbor) and is_within_reach(race.count, :upland)
    )

  if races.size > 0 { reach_is_certain_or_open(races[1..], party) }
}

// Returns the races' ids, from Harbor's safest to Upland's safest. Equals stay in order.
pub fn by_safety(races: [Race]) -> List<Size> {
  claim result.size == races.size and every id in 0..races.size { result.has(id) }

  ids: List<Size> = List.filled_by(races.size, id => id)
  ids.sorted_by(id => place_of(races[id].count))
}

// Returns the race in the middle of that order, which makes a majority from either end.
pub fn deciding_seat(races: [Race]) -> Size { by_safety(races)[majority(races) - 1] }

// Needing a correction ranks above needing every ballot.
fn place_of(count: Count) -> (Int, Int) {
  leader = count.leader() else return (0, 0)
  step = Int(seat_step_by_outlook(count, leader))
  need = count.needed_share(leader.rival()) else (whole + 1)
  if leader == :harbor { (-step, -need) } else { (step, need) }
}
