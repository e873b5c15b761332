// How the editor's calls compare with the true results.
import ../rules/call { Minute }
import ../rules/control { control_of, leader_of }
import ../rules/queue { Contest }
import ../rules/race { Race }
import ../rules/votes { Party }
import ./evening { Evening, Point }
import ./script { Script }

// A right call earns a point for each minute that it beat certainty by, and a wrong one costs this.
pub const wrong_call_penalty = 300

// The Assembly scores this many times what a race does.
pub const assembly_weight = 3

pub type Verdict = right | wrong | uncalled

// `verdict` is about the call that stands, but `wrong_calls` counts those that were retracted too.
// `margin` is in votes for a race, and in seats for the Assembly.
pub data Outcome {
  winner: Party?,
  margin: Int,
  certain_at: Minute?,
  verdict: Verdict,
  minutes_ahead: Int,
  wrong_calls: Int,
}

pub data Review { outcomes: List<Outcome>, assembly: Outcome }

// How a contest really went.
data Truth { winner: Party?, margin: Int, certain_at: Minute? }

// The truth comes from a night with no editor, so setting reports aside can't change it.
pub fn review_of(played: Evening, script: Script) -> Review {
  var unedited = Evening(script), certain_at: Minute? = none
  while not unedited.is_over() {
    unedited.tick()
    if certain_at is none and control_of(unedited.races) is :certain(_) {
      certain_at = unedited.minute
    }
  }

  Review {
    outcomes: List.filled_by(
      played.races.size,
      id => outcome_of(:race(id), played, truth_of_race(unedited.races[id], unedited.trails[id])),
    ),
    assembly: outcome_of(:assembly, played, truth_of_assembly(unedited.races, certain_at)),
  }
}

fn truth_of_race(race: Race, trail: [Point]) -> Truth {
  claim every party: Party { (result.winner == party) == (race.count.lead(party) > 0) }

  // A race is certain at the first point of its trail that says so.
  claim (result.certain_at is none) == (every point in trail { not point.is_certain })
  claim if result.certain_at is some(minute) {
    any first in 0..trail.size {
      trail[first].is_certain
        and trail[first].minute == minute
        and every earlier in 0..first { not trail[earlier].is_certain }
    }
  }

  Truth {
    winner: race.count.leader(),
    margin: race.count.lead(:harbor).abs(),
    certain_at: trail.first_where(point => point.is_certain)?.minute,
  }
}

fn truth_of_assembly(races: [Race], certain_at: Minute?) -> Truth {
  claim result.winner == leader_of(races) and result.certain_at == certain_at

  seats = Party.all.map(party => races.count(race => race.count.leader() == party))
  Truth { winner: leader_of(races), margin: (seats[0] - seats[1]).abs(), certain_at }
}

fn outcome_of(contest: Contest, played: Evening, truth: Truth) -> Outcome {
  claim result.certain_at == truth.certain_at

  // Only a right call that came before certainty earns minutes.
  claim if played.call_in(contest) is some((party, called_at))
      and truth.winner == party
      and truth.certain_at is some(minute)
      and called_at < minute {
    result.minutes_ahead == minute - called_at
  } else {
    result.minutes_ahead == 0
  }

  (verdict, minutes_ahead) = judge(played.call_in(contest), truth)
  Outcome {
    winner: truth.winner,
    margin: truth.margin,
    certain_at: truth.certain_at,
    verdict,
    minutes_ahead,
    wrong_calls: wrong_calls_in(played, contest, truth.winner),
  }
}

// Returns the verdict on the call that stands, and the minutes that it earns.
fn judge(call: (Party, Minute)?, truth: Truth) -> (Verdict, Int) {
  (party, called_at) = call else return (:uncalled, 0)
  if truth.winner != party { return (:wrong, 0) }
  (:right, if truth.certain_at is some(minute) { max(0, minute - called_at) } else { 0 })
}

fn wrong_calls_in(played: Evening, contest: Contest, winner: Party?) -> Int {
  played.moves.count(
    move => move.contest == contest and move.decision is :call(party) and winner != party
  )
}

// These three are about the races alone.
pub fn Review.right_calls(self) -> Int { @outcomes.count(outcome => outcome.verdict == :right) }

pub fn Review.wrong_calls(self) -> Int { @outcomes.sum(outcome => outcome.wrong_calls) }

pub fn Review.minutes_ahead(self) -> Int { @outcomes.sum(outcome => outcome.minutes_ahead) }

fn Outcome.points(self) -> Int { @minutes_ahead - wrong_call_penalty * @wrong_calls }

pub fn Review.assembly_points(self) -> Int { assembly_weight * @assembly.points() }

pub fn Review.score(self) -> Int {
  @outcomes.sum(outcome => outcome.points()) + @assembly_points()
}

pub fn Review.seats_won(self, party: Party) -> Int {
  @outcomes.count(outcome => outcome.winner == party)
}
