import ./samples { likely_race, race_of, report, shaky_race, thousand_ballots }

// Passes a minute whose only report is this one.
fn Race.minute_with(edit self, batch: Size, filed: Report) -> Bool {
  is_new = @receive(batch, filed)
  @follow()
  is_new
}

fn called_race() -> Race {
  var race = likely_race()
  _ = race.decide(:call(:harbor), 30)
  race
}

test "only the leader can be called, and only once" {
  var race = likely_race()
  expect not race.decide(:call(:upland), 30) and not race.decide(:retract, 30)
  expect race.decide(:call(:harbor), 30) and race.reason() is none
  expect not race.decide(:call(:harbor), 31) and race.call?.minute == 30
  expect race.decide(:retract, 32) and race.reason() == Reason.likely
}

test "a wait lasts until a new report, and a repeat isn't new" {
  var race = likely_race()
  expect race.decide(:wait, 30) and race.reason() is none
  expect not race.minute_with(0, report(650, 350)) and race.reason() is none
  expect race.minute_with(2, report(500, 500)) and race.reason() == Reason.likely
}

test "there's nothing to wait for in a final count" {
  expect not race_of([report(600, 400)], size: 1).allows(:wait)
}

test "nor is there when all that's out is a complete report that was set aside" {
  var race = race_of([report(650, 350), report(500, 500)], size: 2)
  expect race.decide(:rule(1, :set_aside), 30) and race.reason() == Reason.likely
  expect not race.allows(:wait)
}

test "a shaky race urges a wait, or nothing if there's nothing to wait for" {
  var race = shaky_race()
  expect race.urged() == Decision.wait
  expect race.minute_with(1, report(400, 600)) and race.decide(:rule(1, :set_aside), 30)
  expect race.reason() == Reason.shaky and race.choices() == [:call(:harbor)]
  expect race.urged() is none
}

test "a call weakens when the other side needs 3 points less" {
  var race = called_race()
  expect race.minute_with(1, report(591, 409, stage: :corrected, revision: 2))
  expect race.count.needed_share(:upland) == 621 and race.reason() is none
  expect race.minute_with(1, report(590, 410, stage: :corrected, revision: 3))
  expect race.reason() == Reason.weakened and race.called_for() == Party.harbor
}

test "a call that grew stronger is measured from its best" {
  var race = called_race()
  expect race.minute_with(2, report(500, 500))
  expect race.minute_with(2, report(400, 600, stage: :corrected, revision: 2))
  expect race.count.needed_share(:upland) == 700 and race.reason() == Reason.weakened
}

test "losing a suspicious boost doesn't weaken a call" {
  var race = called_race()
  expect race.minute_with(2, report(900, 100)) and race.reason() == Reason.suspicious
  expect race.decide(:rule(2, :set_aside), 40) and race.reason() is none
}

test "a call that the editor stands by comes back if it weakens again" {
  var race = called_race()
  expect race.minute_with(1, report(500, 500, stage: :corrected, revision: 2))
  expect race.decide(:stand_by, 40) and race.reason() is none and race.call?.minute == 30
  expect race.minute_with(2, report(340, 660)) and race.reason() == Reason.weakened
}

test "a wrong call stays until the editor retracts it" {
  var race = called_race()
  expect race.minute_with(2, report(330, 670)) and race.minute_with(3, report(330, 670))
  expect race.called_for() == Party.harbor and race.reason() == Reason.weakened
  expect not race.decide(:stand_by, 50) and not race.decide(:wait, 50)
  expect race.decide(:retract, 50) and race.reason() == Reason.certain
}

test "a batch with no report can't be ruled on" {
  expect not likely_race().allows(:rule(each(2, 4), :set_aside))
}

test "a call that's no longer likely has weakened, however little it moved" {
  var race = race_of([report(580, 420), report(580, 420)])
  expect race.reason() == Reason.likely and race.decide(:call(:harbor), 30)
  expect race.minute_with(1, report(570, 430, stage: :corrected, revision: 2))
  expect race.reason() == Reason.weakened
}

// Harbor is called with a lead of 600, and batch 2 then reports more votes than ballots.
fn race_in_doubt() -> Race {
  var race = race_of([report(650, 350), report(650, 350)], size: 6)
  _ = race.decide(:call(:harbor), 30)
  _ = race.minute_with(2, report(600, 600))
  race
}

test "a call's best keeps rising after a suspicious report is set aside or kept" {
  var race = race_in_doubt()
  expect race.decide(:rule(2, each(Ruling.set_aside, :kept)), 40)
  expect race.minute_with(3, report(670, 330)) and race.reason() is none
  expect race.minute_with(3, report(500, 500, stage: :corrected, revision: 2))
  expect race.reason() == Reason.weakened
}

// Without the suspicious report, Upland needs 57.5%, then 65.7% and then 60.0%.
test "other reports raise a call's best while a suspicious one awaits a ruling" {
  var race = race_in_doubt()
  expect race.minute_with(3, report(670, 330))
  expect race.minute_with(3, report(500, 500, stage: :corrected, revision: 2))
  expect race.reason() == Reason.suspicious
  expect race.decide(:rule(2, :set_aside), 40) and race.reason() == Reason.weakened
}

test "a suspicious boost counts toward a call's best once the editor keeps it" {
  var race = called_race()
  expect race.minute_with(2, report(900, 100)) and race.decide(:rule(2, :kept), 40)
  expect race.minute_with(2, report(500, 500, stage: :corrected, revision: 2))
  expect race.count.needed_share(:upland) == 800 and race.reason() == Reason.weakened
}

test "a call's best is raised by restoring a report, as by a new one" {
  var race = race_of([report(650, 350), report(650, 350), report(550, 450)], size: 5)
  expect race.decide(:rule(2, :set_aside), 20) and race.decide(:call(:harbor), 30)
  expect race.decide(:rule(2, :kept), 40) and race.count.needed_share(:upland) == 675
  expect race.decide(:rule(2, :set_aside), 50) and race.count.needed_share(:upland) == 600
  expect race.reason() == Reason.weakened
}

test "a call that turned likely while the other side's need dipped has weakened once it isn't" {
  batches = [thousand_ballots(usual: 600), thousand_ballots(usual: 420)]
  var race = Race(likely_race().seat, Count { batches })
  expect race.minute_with(0, report(600, 400)) and race.decide(:call(:harbor), 30)
  expect race.count.needed_share(:upland) == 600 and race.count.outlook() == :shaky

  // A smaller lead from fewer votes is a bigger swing, so Upland is expected to get less.
  expect race.minute_with(0, report(390, 200, stage: :corrected, revision: 2))
  expect race.count.needed_share(:upland) == 595 and race.count.outlook() == :likely
  expect race.reason() is none
  expect race.minute_with(0, report(600, 400, stage: :corrected, revision: 3))
  expect race.reason() == Reason.weakened
}
