// Small batches and reports, for the tests of the rules.
import ./batch { Batch, Report, Stage }
import ./count { Count }
import ./votes { Ballots, Share, Votes }

pub fn report(
  harbor: Ballots,
  upland: Ballots,
  stage: Stage = :complete,
  revision: Int = 1,
) -> Report {
  Report { revision, stage, votes: Votes { harbor, upland } }
}

pub fn thousand_ballots(usual: Share = 500) -> Batch { Batch("Quay", :mail, 1000, usual) }

// A count of `size` batches that usually split evenly, of which the first have these reports.
pub fn count_of(reports: [Report], size: Size = 4) -> Count {
  var count = Count { batches: List.filled(size, thousand_ballots()) }
  for batch, filed in reports { _ = count.receive(batch, filed) }
  count
}
