// How the editor's calls compare with the true results.
import ../rules/call { Minute }
import ../rules/control { control_of, leader_of }
import ../rules/queue { Contest }
import ../rules/votes { Party }
import ./evening { Evening, Point }
import ./script { Script }

// A right call earns a point for each minute that it beat certainty by, and a wrong one costs this.
pub const wrong_call_penalty = 300

// The Assembly scores this many times what a race does.
pub const assembly_weight = 3

pub type Verdict = right | wrong | uncalled

// `verdict` is about the call that stands, but `wrong_calls` counts those that were retracted too.
// `margin` is in votes for a race, and in seats for the Assembly.
pub data Outcome {
  winner: Party?,
  margin: Int,
  certain_at: Minute?,
  verdict: Verdict,
  minutes_ahead: Int,
  wrong_calls: Int,
}

pub data Review { outcomes: List<Outcome>, assembly: Outcome }

// The night as it goes with no editor, so that setting reports aside can't change it.
data Truth { evening: Evening, assembly_certain_at: Minute? }

pub fn review_of(played: Evening, script: Script) -> Review {
  var evening = Evening(script), assembly_certain_at: Minute? = none
  while not evening.is_over() {
    evening.tick()
    if assembly_certain_at is none and control_of(evening.races) is :certain(_) {
      assembly_certain_at = evening.minute
    }
  }

  truth = Truth { evening, assembly_certain_at }
  Review {
    outcomes: List.filled_by(played.races.size, id => outcome_of(:race(id), played, truth)),
    assembly: outcome_of(:assembly, played, truth),
  }
}

spec fn Truth.is_won_by(self, contest: Contest, party: Party) -> Bool {
  :race(id) = contest else return leader_of(@evening.races) == party
  @evening.races[id].count.lead(party) > 0
}

fn Truth.certain_at(self, contest: Contest) -> Minute? {
  // A race is certain at the first point of its trail that says so.
  claim match contest {
    :race(id) => is_first_certain(result, @evening.trails[id])
    :assembly => result == @assembly_certain_at
  }

  :race(id) = contest else return @assembly_certain_at
  @evening.trails[id].first_where(point => point.is_certain)?.minute
}

spec fn is_first_certain(certain_at: Minute?, trail: [Point]) -> Bool {
  minute = certain_at else return every point in trail { not point.is_certain }
  any first in 0..trail.size {
    trail[first].is_certain
      and trail[first].minute == minute
      and every earlier in 0..first { not trail[earlier].is_certain }
  }
}

fn Truth.margin_in(self, contest: Contest) -> Int {
  if contest is :race(id) { return @evening.races[id].count.lead(:harbor).abs() }
  seats = Party.all.map(party => @evening.races.count(race => race.count.leader() == party))
  (seats[0] - seats[1]).abs()
}

fn outcome_of(contest: Contest, played: Evening, truth: Truth) -> Outcome {
  claim result.certain_at == truth.certain_at(contest)

  // Only a right call that came before certainty earns minutes.
  claim if played.call_in(contest) is some((party, called_at))
      and truth.is_won_by(contest, party)
      and result.certain_at is some(minute)
      and called_at < minute {
    result.minutes_ahead == minute - called_at
  } else {
    result.minutes_ahead == 0
  }

  (winner, certain_at) = (truth.evening.leader_in(contest), truth.certain_at(contest))
  (verdict, minutes_ahead) = judge(played.call_in(contest), winner, certain_at)
  Outcome {
    winner,
    margin: truth.margin_in(contest),
    certain_at,
    verdict,
    minutes_ahead,
    wrong_calls: wrong_calls_in(played, contest, winner),
  }
}

// Returns the verdict on the call that stands, and the minutes that it earns.
fn judge(call: (Party, Minute)?, winner: Party?, certain_at: Minute?) -> (Verdict, Int) {
  (party, called_at) = call else return (:uncalled, 0)
  if winner != party { return (:wrong, 0) }
  (:right, if certain_at is some(minute) { max(0, minute - called_at) } else { 0 })
}

fn wrong_calls_in(played: Evening, contest: Contest, winner: Party?) -> Int {
  played.moves.count(
    move => move.contest == contest and move.decision is :call(party) and winner != party
  )
}

// These three are about the races alone.
pub fn Review.right_calls(self) -> Int { @outcomes.count(outcome => outcome.verdict == :right) }

pub fn Review.wrong_calls(self) -> Int { @outcomes.sum(outcome => outcome.wrong_calls) }

pub fn Review.minutes_ahead(self) -> Int { @outcomes.sum(outcome => outcome.minutes_ahead) }

fn Outcome.points(self) -> Int { @minutes_ahead - wrong_call_penalty * @wrong_calls }

pub fn Review.assembly_points(self) -> Int { assembly_weight * @assembly.points() }

pub fn Review.score(self) -> Int {
  @outcomes.sum(outcome => outcome.points()) + @assembly_points()
}

pub fn Review.seats_won(self, party: Party) -> Int {
  @outcomes.count(outcome => outcome.winner == party)
}
