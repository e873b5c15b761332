// Small batches and reports, for the tests of the rules.
import ./batch { Batch, Report, Stage }
import ./votes { Ballots, Share, Votes }

pub fn report(
  harbor: Ballots,
  upland: Ballots,
  stage: Stage = :complete,
  revision: Int = 1,
) -> Report {
  Report { revision, stage, votes: Votes { harbor, upland } }
}

pub fn thousand_ballots(usual: Share = 500) -> Batch { Batch("Quay", :mail, 1000, usual) }
