import ../rules/samples { race_of, report }
import ./ledger { Ledger }
import ./script { Dispatch, script_for }

// From minute 20 Harbor's lead exceeds what's out, but it rests on a suspicious report until 50.
fn late_confirmation() -> Script {
  dispatches: List<Dispatch> = [
    Dispatch { minute: 10, race: 0, batch: 0, report: report(480, 520) },
    Dispatch { minute: 20, race: 0, batch: 1, report: report(900, 100) },
    Dispatch {
      minute: 50,
      race: 0,
      batch: 1,
      report: report(900, 100, stage: :confirmed, revision: 2),
    },
  ]
  Script { races: [race_of([], size: 2)], dispatches }
}

test "a lead that rests on a suspicious report is certain, and scored, from the clerk's answer" {
  var evening = Evening(late_confirmation())
  evening.run_until(25)
  expect evening.decide(:race(0), :rule(1, :kept)) and evening.decide(:race(0), :call(:harbor))
  evening.run_until(50)
  review = review_of(evening, late_confirmation())
  expect review.outcomes[0].certain_at == 50 and review.score() == 25
}

test "the review agrees with a plain model, when every leader is called at once" (
  night: u16,
  minute: u8,
) {
  expect_review_as_modeled(night, minute)
}

test "it does so on nights when a race is certain between two of a minute's reports" {
  expect_review_as_modeled(each(1363, 2036, 6788, 7734, 8659, 9357), 120)
}

fn expect_review_as_modeled(night: Int, minute: Minute) {
  script = script_for(night)
  var evening = Evening(script), ledger = Ledger(script), score = 0
  evening.run_until(minute)
  ledger.run_until(Int.max_value())
  for id in 0..script.races.size {
    party = evening.races[id].count.leader() else continue
    expect evening.decide(:race(id), :call(party))
    is_right = ledger.certain_winner(id) == party
    score += if is_right and ledger.certain_at[id] is some(certain) {
      max(0, certain - evening.minute)
    } else {
      -300
    }
  }

  if Party.all.first_where(party => evening.decide(:assembly, :call(party))) is some(party) {
    score += if ledger.assembly_winner() == party and ledger.assembly_certain_at is some(certain) {
      3 * max(0, certain - evening.minute)
    } else {
      -900
    }
  }

  review = review_of(evening, script)
  expect review.assembly.winner == ledger.assembly_winner()
  expect review.assembly.certain_at == ledger.assembly_certain_at
  expect review.outcomes.map(outcome => outcome.certain_at) == ledger.certain_at
  expect review.score() == score
}
