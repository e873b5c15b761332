// How the editor's calls compare with the true results.
import ../rules/call { Minute }
import ../rules/votes { Party }
import ./evening { Evening, Point, replay }
import ./script { Script }

// A right call earns a point for each minute that it beat certainty by, and a wrong one costs this.
pub const wrong_call_penalty = 300

pub type Verdict = right | wrong | uncalled

// `verdict` is about the call that stands, but `wrong_calls` counts those that were retracted too.
pub data Outcome {
  winner: Party?,
  margin: Int,
  certain_at: Minute?,
  verdict: Verdict,
  minutes_ahead: Int,
  wrong_calls: Int,
}

pub data Review { outcomes: List<Outcome> }

// The truth comes from a night with no editor, so setting reports aside can't change it.
pub fn review_of(played: Evening, script: Script) -> Review {
  truth = replay(script, [], Int.max_value())
  Review { outcomes: List.filled_by(played.races.size, race => outcome_of(race, played, truth)) }
}

fn outcome_of(race: Size, played: Evening, truth: Evening) -> Outcome {
  // A race is certain at the first point of its trail that says so, and only that earns points.
  spec trail = truth.trails[race]
  claim (result.certain_at is none) == (every point in trail { not point.is_certain })
  claim if result.certain_at is some(minute) {
    any first in 0..trail.size {
      trail[first].is_certain
        and trail[first].minute == minute
        and every earlier in 0..first { not trail[earlier].is_certain }
    }
  }

  claim if played.races[race].call is some(made)
      and truth.races[race].count.lead(made.party) > 0
      and result.certain_at is some(minute)
      and made.minute < minute {
    result.minutes_ahead == minute - made.minute
  } else {
    result.minutes_ahead == 0
  }

  count = truth.races[race].count
  winner = count.leader()
  certain_at = first_certain(truth.trails[race])
  wrong_calls = played.moves.count(
    move => move.race == race and move.decision is :call(party) and winner != party
  )

  var verdict = Verdict.uncalled, minutes_ahead = 0
  if played.races[race].call is some(made) {
    verdict = if winner == made.party { :right } else { :wrong }
    if verdict == :right and certain_at is some(minute) {
      minutes_ahead = max(0, minute - made.minute)
    }
  }

  Outcome {
    winner,
    margin: count.lead(:harbor).abs(),
    certain_at,
    verdict,
    minutes_ahead,
    wrong_calls,
  }
}

fn first_certain(trail: [Point]) -> Minute? { trail.first_where(point => point.is_certain)?.minute }

pub fn Review.right_calls(self) -> Int { @outcomes.count(outcome => outcome.verdict == :right) }

pub fn Review.wrong_calls(self) -> Int { @outcomes.sum(outcome => outcome.wrong_calls) }

pub fn Review.minutes_ahead(self) -> Int { @outcomes.sum(outcome => outcome.minutes_ahead) }

pub fn Review.score(self) -> Int { @minutes_ahead() - wrong_call_penalty * @wrong_calls() }

pub fn Review.seats_won(self, party: Party) -> Int {
  @outcomes.count(outcome => outcome.winner == party)
}
