import ./samples { report, thousand_ballots }

test "ballots could remain until the batch is complete" {
  var batch = thousand_ballots()
  expect batch.most_out() == 1000
  expect batch.receive(report(220, 180, stage: :partial))
  expect batch.most_out() == 600
  expect batch.receive(report(500, 400, revision: 2))
  expect batch.most_out() == 0
  expect batch.counted() == Votes { harbor: 500, upland: 400 }
}

test "a correction replaces the earlier report, which can't come back" {
  var batch = thousand_ballots()
  expect batch.receive(report(800, 100))
  expect batch.receive(report(480, 420, stage: :corrected, revision: 2))
  expect not batch.receive(report(480, 420, stage: :corrected, revision: 2))
  expect not batch.receive(report(800, 100))
  expect batch.counted() == Votes { harbor: 480, upland: 420 }
}

test "a report that's set aside puts its ballots back out, until the next one comes" {
  var batch = thousand_ballots()
  expect batch.receive(report(800, 100))
  batch.rule(:set_aside)
  expect batch.counted() == Votes {} and batch.most_out() == 1000
  expect batch.receive(report(480, 420, stage: :corrected, revision: 2))
  expect batch.counted().total() == 900 and batch.most_out() == 0
}

fn suspicion_of(filed: Report) -> Suspicion? {
  var batch = thousand_ballots()
  _ = batch.receive(filed)
  batch.suspicion()
}

expect suspicion_of(report(679, 321)) is none
expect suspicion_of(report(680, 320)) == Suspicion.odd_swing
expect suspicion_of(report(320, 680)) == Suspicion.odd_swing
expect suspicion_of(report(680, 320, stage: :confirmed)) is none
expect suspicion_of(report(501, 500, stage: :confirmed)) == Suspicion.too_many_votes
expect suspicion_of(report(0, 0)) is none

test "a suspicious report that's kept is counted, but is still in doubt" {
  var batch = thousand_ballots()
  expect batch.receive(report(800, 100)) and batch.awaits_ruling()
  batch.rule(:kept)
  expect not batch.awaits_ruling()
  expect batch.counted().lead(:harbor) == 700
  expect batch.worst_lead(:harbor) == -1000
}
