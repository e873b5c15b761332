import ../rules/batch { Ruling }
import ../rules/queue { queue_of }
import ../rules/samples { race_of, report }
import ./script { script_for }

// One race, which is close at 10, likely for Harbor at 20, and won by Upland at 30.
fn reversal() -> Script {
  dispatches: List<Dispatch> = [
    Dispatch { minute: 10, race: 0, batch: 0, report: report(510, 490) },
    Dispatch { minute: 20, race: 0, batch: 1, report: report(600, 400) },
    Dispatch { minute: 30, race: 0, batch: 2, report: report(350, 650) },
  ]
  Script { races: [race_of([], size: 3)], dispatches }
}

test "reports arrive on their minute, and the clock stops at the last" {
  var evening = Evening(reversal())
  evening.run_until(9)
  expect evening.arrived().is_empty()
  evening.tick()
  expect evening.arrived().size == 1
  evening.run_until(1000)
  expect evening.is_over() and evening.minute == 30
  expect evening.trails[0].map(point => (point.harbor_lead, point.out))
    == [(0, 3000), (20, 2000), (220, 1000), (-80, 0)]
}

test "a correction replaces its report, whatever was ruled, and neither can come twice" {
  (slip, correction) = (report(800, 100), report(480, 420, stage: :corrected, revision: 2))
  dispatches: List<Dispatch> = [(10, slip), (20, correction), (20, correction), (30, slip)].map(
    ((minute, filed)) => Dispatch { minute, race: 0, batch: 0, report: filed }
  )
  var evening = Evening(Script { races: [race_of([], size: 2)], dispatches })
  evening.run_until(10)
  _ = evening.decide(:race(0), :rule(0, each(Ruling.undecided, :kept, :set_aside)))
  evening.run_until(30)
  expect evening.races[0].count.votes() == correction.votes
  expect evening.trails[0].last()?.harbor_lead == 60 and evening.trails[0].last()?.out == 1000
}

test "skipping ahead stops when a race needs the editor" {
  var evening = Evening(reversal())
  expect not evening.skip_ahead(none)
  expect evening.minute == 20
}

test "skipping ahead stops for the Assembly, when no race needs the editor" {
  var evening = Evening(reversal())
  evening.run_until(10)
  expect evening.decide(:race(0), :call(:harbor))
  expect not evening.skip_ahead(none)
  expect evening.minute == 20 and evening.reason_for(:race(0)) is none
  expect evening.reason_for(:assembly) == Reason.likely
}

test "skipping ahead stops once for a call that had already weakened and becomes wrong" {
  var script = reversal()
  for minute in [40, 50] {
    correction = report(350, 650, stage: :corrected, revision: minute)
    script.dispatches.push(Dispatch { minute, race: 0, batch: 2, report: correction })
  }

  early_loss = report(175, 325, stage: :partial, revision: 0)
  script.dispatches.insert(2, Dispatch { minute: 25, race: 0, batch: 2, report: early_loss })
  var evening = Evening(script), stops = List<Minute>()
  evening.run_until(20)
  expect evening.decide(:race(0), :call(:harbor))
  while not evening.is_over() {
    expect not evening.skip_ahead(none)
    stops.push(evening.minute)
  }

  expect stops == [25, 30, 50]
}

// Returns each minute at which skipping ahead stops, and whether the watched race had a report.
fn stops_of(edit evening: Evening, watched: Size?) -> List<(Minute, Bool)> {
  var stops = List<(Minute, Bool)>()
  while not evening.is_over() {
    has_reported = evening.skip_ahead(watched)
    stops.push((evening.minute, has_reported))
  }

  stops
}

test "watching adds a stop at each of the race's reports, and changes nothing else" {
  (script, race): (Script, Size) = (script_for(each(4, 11, 55)), each(0, 6, 13))
  var plain = Evening(script), watching = Evening(script)
  usual = stops_of(edit plain, none).map(stop => stop.0)
  reports = script.dispatches.filter(sent => sent.race == race).map(sent => sent.minute)
  minutes: List<Minute> = List.filled_by(plain.minute + 1, minute => minute)
  expect stops_of(edit watching, race)
    == minutes.filter(at => usual.has(at) or reports.has(at)).map(at => (at, reports.has(at)))
  expect watching == plain and not watching.skip_ahead(race)
}

test "a decision that's refused isn't recorded" {
  var evening = Evening(reversal())
  expect not evening.decide(:race(0), :call(:harbor)) and not evening.decide(:race(1), :wait)
  expect evening.moves.is_empty()
}

test "any night can be played again from its moves" (night: u8, steps: List<(u8, Decision)>) {
  var evening = Evening(script_for(night))
  for (race, decision) in steps {
    evening.run_until(evening.minute + race % 40)
    first = queue_of(evening.races, evening.assembly, none).first()?.contest
    _ = evening.decide(first else :race(race % 16), decision)
    if race % 3 == 0 { _ = evening.decide(:assembly, decision) }
  }

  expect replay(script_for(night), evening.moves, evening.minute) == evening
}

test "a wrong call is still there when its night is played again" {
  moves = [Move { minute: 20, contest: :race(0), decision: :call(:harbor) }]
  evening = replay(reversal(), moves, 30)
  expect evening.races[0].count.is_certain_for(:upland)
  expect evening.races[0].called_for() == Party.harbor and evening.moves == moves
}

test "a call that a ruling made possible is played again after that ruling" {
  var evening = Evening(reversal())
  evening.run_until(30)
  expect not evening.decide(:race(0), :call(:harbor))
  expect evening.decide(:race(0), :rule(2, :set_aside)) and evening.decide(:race(0), :call(:harbor))
  expect evening.decide(:race(0), :rule(2, :kept))
  expect replay(reversal(), evening.moves, 30) == evening
}
