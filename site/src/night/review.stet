// How the editor's calls compare with the true results.
import ../rules/call { Minute }
import ../rules/control { control_of, leader_of }
import ../rules/queue { Contest }
import ../rules/votes { Party }
import ./evening { Evening, Point }
import ./script { Script }

// A right call earns a point for each minute that it beat certainty by, and a wrong one costs this.
pub const wrong_call_penalty = 300

// The Assembly scores this many times what a race does.
pub const assembly_weight = 3

pub type Verdict = right | wrong | uncalled

// `verdict` is about the call that stands, but `wrong_calls` counts those that were retracted too.
// `margin` is in votes for a race, and in seats for the Assembly.
pub data Outcome {
  winner: Party?,
  margin: Int,
  certain_at: Minute?,
  verdict: Verdict,
  minutes_ahead: Int,
  wrong_calls: Int,
}

pub data Review { outcomes: List<Outcome>, assembly: Outcome }

// The truth comes from a night with no editor, so setting reports aside can't change it.
pub fn review_of(played: Evening, script: Script) -> Review {
  var truth = Evening(script), certain_at: Minute? = none
  while not truth.is_over() {
    truth.tick()
    if certain_at is none and control_of(truth.races) is :certain(_) { certain_at = truth.minute }
  }

  Review {
    outcomes: List.filled_by(played.races.size, race => outcome_of(race, played, truth)),
    assembly: assembly_outcome(played, truth, certain_at),
  }
}

fn outcome_of(race: Size, played: Evening, truth: Evening) -> Outcome {
  // A race is certain at the first point of its trail that says so, and only that earns points.
  spec trail = truth.trails[race]
  claim (result.certain_at is none) == (every point in trail { not point.is_certain })
  claim if result.certain_at is some(minute) {
    any first in 0..trail.size {
      trail[first].is_certain
        and trail[first].minute == minute
        and every earlier in 0..first { not trail[earlier].is_certain }
    }
  }

  claim if played.races[race].call is some(made)
      and truth.races[race].count.lead(made.party) > 0
      and result.certain_at is some(minute)
      and made.minute < minute {
    result.minutes_ahead == minute - made.minute
  } else {
    result.minutes_ahead == 0
  }

  count = truth.races[race].count
  winner = count.leader()
  certain_at = first_certain(truth.trails[race])
  call = played.races[race].call.map(made => (made.party, made.minute))
  (verdict, minutes_ahead) = judge(call, winner, certain_at)
  Outcome {
    winner,
    margin: count.lead(:harbor).abs(),
    certain_at,
    verdict,
    minutes_ahead,
    wrong_calls: wrong_calls_in(played, :race(race), winner),
  }
}

fn assembly_outcome(played: Evening, truth: Evening, certain_at: Minute?) -> Outcome {
  claim if played.assembly.call is some(made)
      and leader_of(truth.races) == made.party
      and certain_at is some(minute)
      and made.minute < minute {
    result.minutes_ahead == minute - made.minute
  } else {
    result.minutes_ahead == 0
  }

  winner = leader_of(truth.races)
  seats = Party.all.map(party => truth.races.count(race => race.count.leader() == party))
  call = played.assembly.call.map(made => (made.party, made.minute))
  (verdict, minutes_ahead) = judge(call, winner, certain_at)
  Outcome {
    winner,
    margin: (seats[0] - seats[1]).abs(),
    certain_at,
    verdict,
    minutes_ahead,
    wrong_calls: wrong_calls_in(played, :assembly, winner),
  }
}

// Returns the verdict on the call that stands, and the minutes that it earns.
fn judge(call: (Party, Minute)?, winner: Party?, certain_at: Minute?) -> (Verdict, Int) {
  (party, called_at) = call else return (:uncalled, 0)
  if winner != party { return (:wrong, 0) }
  (:right, if certain_at is some(minute) { max(0, minute - called_at) } else { 0 })
}

fn wrong_calls_in(played: Evening, contest: Contest, winner: Party?) -> Int {
  played.moves.count(
    move => move.contest == contest and move.decision is :call(party) and winner != party
  )
}

fn first_certain(trail: [Point]) -> Minute? { trail.first_where(point => point.is_certain)?.minute }

// These three are about the races alone.
pub fn Review.right_calls(self) -> Int { @outcomes.count(outcome => outcome.verdict == :right) }

pub fn Review.wrong_calls(self) -> Int { @outcomes.sum(outcome => outcome.wrong_calls) }

pub fn Review.minutes_ahead(self) -> Int { @outcomes.sum(outcome => outcome.minutes_ahead) }

fn Outcome.points(self) -> Int { @minutes_ahead - wrong_call_penalty * @wrong_calls }

pub fn Review.assembly_points(self) -> Int { assembly_weight * @assembly.points() }

pub fn Review.score(self) -> Int {
  @outcomes.sum(outcome => outcome.points()) + @assembly_points()
}

pub fn Review.seats_won(self, party: Party) -> Int {
  @outcomes.count(outcome => outcome.winner == party)
}
