import ./samples { count_of, report, thousand_ballots }

expect count_of([]).outlook() == :no_votes
expect count_of([report(500, 500)]).outlook() == :open
expect count_of([report(500, 500)], size: 1).outlook() == :tied
expect count_of([report(500, 499)], size: 1).outlook() == :certain

test "a lead is large from the point where the other side needs 58%" {
  expect count_of([report(579, 421)], size: 2).outlook() == :open
  expect count_of([report(580, 420)], size: 2).outlook() == :likely
}

test "a lead that only equals what could remain isn't certain" {
  strong = List.filled(3, report(350, 650))
  level = count_of(strong + [report(450, 550)], size: 5)
  expect level.lead(:upland) == 1000 and level.most_out() == 1000
  expect level.outlook() == :likely and level.needed_share(:harbor) == whole
  expect count_of(strong + [report(449, 550)], size: 5).outlook() == :certain
}

test "a large lead is shaky if what's out favors the other side" {
  var count = Count { batches: [thousand_ballots(usual: 600), thousand_ballots(usual: 300)] }
  expect count.receive(0, report(620, 380))
  expect count.needed_share(:upland) == 620
  expect count.expected_share(:upland) == 680  // The usual 70%, less a swing of 2 points.
  expect count.outlook() == :shaky
}

test "a suspicious report can't make a race certain, even if it's kept" {
  var count = count_of([report(480, 520), report(900, 100)], size: 2)
  count.rule(1, :kept)
  expect count.lead(:harbor) > count.most_out() and count.outlook() == :shaky
  expect count.receive(1, report(900, 100, stage: :confirmed, revision: 2))
  expect count.outlook() == :certain
}

test "a race is certain despite a suspicious report that's too small to matter" {
  count = count_of(List.filled(4, report(660, 340)) + [report(100, 900)], size: 5)
  expect count.has_suspicious() and count.outlook() == :certain
}

test "a suspicious report doesn't move what's expected" {
  expect count_of([report(550, 450), report(900, 100)]).expected_share(:harbor) == 550
}

test "in any order, only each batch's highest revision counts" (filings: List<(u8, u8, u8)>) {
  var count = count_of([])
  for (batch, revision, harbor) in filings {
    _ = count.receive(batch % 4, report(harbor, 100, revision: revision))
  }

  var expected = 0
  for batch in 0..4 {
    newest_first =
      filings.filter(filing => filing.0 % 4 == batch).sorted_by(filing => -Int(filing.1))
    if newest_first.first() is some(newest) { expected += newest.2 }
  }

  expect count.votes().harbor == expected
}
