// How a clerk reports a batch, which is sometimes in parts and sometimes wrongly.
import random { Rng }
import ../rules/batch { Batch, Report, Stage }
import ../rules/call { Minute }
import ../rules/votes { Votes }

const slip_chance = 0.035

pub data Filing { minute: Minute, stage: Stage, votes: Votes }

// Returns the clerk's reports in order. The last one always has the `truth`.
pub fn filings(edit rng: Rng, batch: Batch, truth: Votes, due: Minute) -> List<Filing> {
  var filed = List<Filing>()
  if batch.ballot_type == :mail and rng.chance(0.5) {
    minute = due - rng.between(50, 110)
    filed.push(Filing { minute, stage: :partial, votes: part_of(truth, rng.between(30, 60)) })
  }

  votes = if rng.chance(slip_chance) { slip(edit rng, batch, truth) } else { truth }
  filed.push(Filing { minute: due, stage: :complete, votes })
  if looks_suspicious(batch, votes) {
    stage = if votes == truth { Stage.confirmed } else { Stage.corrected }
    filed.push(Filing { minute: due + rng.between(25, 50), stage, votes: truth })
  }

  filed
}

fn part_of(votes: Votes, percent: Int) -> Votes {
  Votes { harbor: votes.harbor * percent / 100, upland: votes.upland * percent / 100 }
}

// The clerk swaps the columns, or enters one of them twice. A slip that nobody could notice would
// make the night unfair, so then the truth is sent after all.
fn slip(edit rng: Rng, batch: Batch, truth: Votes) -> Votes {
  wrong = match rng.below(4) {
    0 => Votes { ..truth, harbor: truth.harbor * 2 }
    1 => Votes { ..truth, upland: truth.upland * 2 }
    else => Votes { harbor: truth.upland, upland: truth.harbor }
  }

  if looks_suspicious(batch, wrong) { wrong } else { truth }
}

fn looks_suspicious(take batch: Batch, votes: Votes) -> Bool {
  _ = batch.receive(Report { revision: 1, stage: :complete, votes })
  batch.is_suspicious()
}
