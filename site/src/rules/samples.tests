// Small batches and reports, for the tests of the rules.
import ./batch { Batch, Report, Stage }
import ./count { Count }
import ./race { Race, Seat }
import ./votes { Ballots, Share, Votes }

pub fn report(
  harbor: Ballots,
  upland: Ballots,
  stage: Stage = :complete,
  revision: Int = 1,
) -> Report {
  Report { revision, stage, votes: Votes { harbor, upland } }
}

pub fn thousand_ballots(usual: Share = 500) -> Batch { Batch("Quay", :mail, 1000, usual) }

// A count of `size` batches that usually split evenly, of which the first have these reports.
pub fn count_of(reports: [Report], size: Size = 4) -> Count {
  var count = Count { batches: List.filled(size, thousand_ballots()) }
  for batch, filed in reports { _ = count.receive(batch, filed) }
  count
}

pub fn race_of(reports: [Report], size: Size = 4) -> Race {
  seat = Seat { name: "Tern Bay", harbor_candidate: "Ada Holt", upland_candidate: "Ben Usher" }
  Race(seat, count_of(reports, size: size))
}

// Harbor leads by 600 with 2,000 out, so Upland needs 65%.
pub fn likely_race() -> Race { race_of([report(650, 350), report(650, 350)]) }

// Harbor leads in each of these.
pub fn certain_race() -> Race { race_of([report(600, 400)], size: 1) }

pub fn close_race() -> Race { race_of([report(510, 490)]) }

// Upland needs 60%, which is just what it usually gets in the batch that's out.
pub fn shaky_race() -> Race {
  var count = Count { batches: [thousand_ballots(usual: 600), thousand_ballots(usual: 400)] }
  _ = count.receive(0, report(600, 400))
  Race(close_race().seat, count)
}

// Upland needs 75%, but the report is suspicious.
pub fn doubtful_race() -> Race { race_of([report(750, 250)], size: 2) }

pub fn tied_race() -> Race { race_of([report(500, 500)], size: 1) }

// Returns the race with the parties' votes swapped.
pub fn mirrored(race: Race) -> Race {
  reports = race.count.batches.filter_map(batch => batch.report)
  race_of(
    reports.map(filed => report(filed.votes.upland, filed.votes.harbor, stage: filed.stage)),
    size: race.count.batches.size,
  )
}
