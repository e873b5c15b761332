// One race. Reports change it through `receive` and `follow`, and the editor through `decide`.
import json { Json }
import ./batch { Batch, Report, Ruling }
import ./call { Call, Minute, strength_of }
import ./count { Count }
import ./certainty { is_beyond_reach, is_in_doubt }
import ./votes { Party }

pub data Seat { name: Text, harbor_candidate: Text, upland_candidate: Text }

pub type Decision = call(Party) | retract | stand_by | wait | rule(batch: Size, ruling: Ruling)
pub Decision is Json

// Why a race needs the editor, with the most urgent first.
pub table Reason | label: Str {
  weakened       | "Call weakened"
  suspicious     | "Suspicious update"
  certain        | "Certain"
  likely         | "Likely"
  shaky          | "Shaky lead"
}

// `is_waiting` keeps the race out of the queue until its count next changes.
pub type Race {
  pub readonly seat: Seat,
  pub readonly count: Count,
  pub readonly call: Call? = none,
  pub readonly is_waiting: Bool = false,
}

// The call's best has kept up with the count, unless a report awaits a ruling.
pub spec fn Race.has_kept_up(self) -> Bool {
  if @call is some(made) and every batch in @count.batches { not awaits_ruling(batch) } {
    if strength_of(made.party, @count) returns now { made.best.is_at_least(now) }
  }
}

// This is for claims, which check `Batch.awaits_ruling` against it.
pub spec fn awaits_ruling(batch: Batch) -> Bool {
  is_in_doubt(batch) and batch.ruling == :undecided
}

// The `later` call has forgotten nothing of the `earlier` one's best.
pub spec fn keeps_best(earlier: Call?, later: Call?) -> Bool {
  was = earlier else return true
  later is some(now) and now.best.is_at_least(was.best)
}

// The race's call has no better a best than it had `earlier`, or than its count now shows.
pub spec fn has_earned_best(race: Race, earlier: Call?) -> Bool {
  was = earlier else return true
  made = race.call else return true
  if strength_of(made.party, race.count) returns now {
    made.best.rival_needs <= max(was.best.rival_needs, now.rival_needs)
      and Int(made.best.footing) <= max(Int(was.best.footing), Int(now.footing))
  }
}

pub fn Race.new(seat: Seat, count: Count) -> Race {
  claim result.call is none and not result.is_waiting

  Race { seat, count }
}

pub fn Race.candidate(self, party: Party) -> Str {
  if party == :harbor { @seat.harbor_candidate } else { @seat.upland_candidate }
}

pub fn Race.called_for(self) -> Party? { @call?.party }

// Returns false if the report is a repeat, or has been overtaken.
pub fn Race.receive(edit self, batch: Size, report: Report) -> Bool {
  require batch < @count.batches.size
  claim @call == old @call
  claim @count.has_taken(old @count, batch, report)
  claim result == (@count != old @count)
  claim if result { not @is_waiting }
  claim if not result { self == old self }

  if not @count.receive(batch, report) { return false }
  @is_waiting = false
  true
}

// Raises the call's best to the count's, once that's as the editor will see it.
pub fn Race.follow(edit self) {
  claim self == Race { ..old self, call: @call }
  claim @called_for() == old @called_for() and @call?.minute == old @call?.minute
  claim keeps_best(old @call, @call) and has_earned_best(self, old @call) and @has_kept_up()

  if @call is some(made) { @call = made.strengthened_by(@count) }
}

// This allows more than `choices` offers. A saved night has to open with each Stand by that an
// older desk took, even while a report awaited a ruling, or on a call that now wouldn't have
// weakened.
pub fn Race.allows(self, decision: Decision) -> Bool {
  // A race isn't lost from the queue by waiting on a count that's finished.
  claim if result and decision is :wait {
    any batch in @count.batches {
      batch.report is not some(report) or report.stage == :partial or is_in_doubt(batch)
    }
  }

  match decision {
    :call(party) => @call is none and @count.lead(party) > 0
    :retract => @call is not none
    :stand_by => @call is some(made) and not made.is_wrong(@count)
    :wait => @reason() is some(:certain | :likely | :shaky) and @count.has_report_due()
    :rule(batch, ruling) => {
      found = @count.batches.get(batch) else return false
      found.report is not none and found.ruling != ruling
    }
  }
}

// Returns false, and changes nothing, if the decision isn't allowed.
pub fn Race.decide(edit self, decision: Decision, minute: Minute) -> Bool {
  claim result == old @allows(decision)
  claim if not result { self == old self }
  claim if result and decision is :call(party) { @called_for() == party }
  claim if result and decision is :retract { @call is none }
  claim if result { @is_waiting == (decision is :wait) }
  claim if decision is not :call(_) | :retract { @called_for() == old @called_for() }
  claim if decision is not :retract | :stand_by { keeps_best(old @call, @call) }
  claim has_earned_best(self, old @call)
  claim if old @has_kept_up() { @has_kept_up() }

  // No decision touches a report, and only a ruling says whether one is counted.
  claim @count.batches.size == old @count.batches.size
  claim every id, was in old @count.batches {
    ruling = if result and decision is :rule(batch, given) and batch == id {
      given
    } else {
      was.ruling
    }

    @count.batches[id] == was.ruled(ruling)
  }

  if not @allows(decision) { return false }
  match decision {
    :call(party) => @call = Call { party, minute, best: strength_of(party, @count) }
    :retract => @call = none
    :stand_by => if edit @call is some(made) { made.best = strength_of(made.party, @count) }
    :wait => {}
    :rule(batch, ruling) => {
      @count.rule(batch, ruling)
      @follow()
    }
  }

  @is_waiting = decision is :wait
  true
}

pub fn Race.has_weakened_call(self) -> Bool { @call is some(made) and made.has_weakened(@count) }

pub fn Race.has_wrong_call(self) -> Bool { @call is some(made) and made.is_wrong(@count) }

fn Race.has_favored_call(self) -> Bool { @call is some(made) and @count.favors(made.party) }

pub fn Race.has_certain_call(self) -> Bool {
  claim result == (@call is some(made) and is_beyond_reach(@count.batches, made.party))

  @call is some(made) and @count.is_certain_for(made.party)
}

// Returns the first batch whose suspicious report the editor hasn't ruled on.
pub fn Race.batch_to_rule_on(self) -> Size? {
  claim (result is none) == (every batch in @count.batches { not awaits_ruling(batch) })
  claim if result is some(first) {
    awaits_ruling(@count.batches[first])
      and every earlier in 0..first { not awaits_ruling(@count.batches[earlier]) }
  }

  @count.batches.find_where(batch => batch.awaits_ruling())
}

// Returns none if the race doesn't need the editor.
pub fn Race.reason(self) -> Reason? {
  claim (result == Reason.weakened) == @has_weakened_call()
  claim if result == Reason.certain {
    any party: Party { is_beyond_reach(@count.batches, party) }
  }

  claim if any batch in @count.batches { awaits_ruling(batch) } { result is not none }

  // A lead of a sixth of what's out is never overlooked.
  spec is_large = @count.lead(:harbor).abs() * 6 > @count.most_out()
  claim if is_large and @call is none and not @is_waiting { result is not none }

  if @has_weakened_call() { return Reason.weakened }
  if @batch_to_rule_on() is not none { return Reason.suspicious }
  if @call is not none or @is_waiting { return none }
  match @count.outlook() {
    :certain => Reason.certain
    :likely => Reason.likely
    :shaky => Reason.shaky
    :no_votes | :open | :tied => none
  }
}

// Returns the decisions to put to the editor, which answer the race's most urgent question.
pub fn Race.choices(self) -> List<Decision> {
  // The editor is never left without an answer, and is offered only those that will be taken.
  claim every decision in result { @allows(decision) }
  claim if @has_weakened_call() { result.has(:retract) } else { not result.has(:stand_by) }

  // A report that awaits a ruling is asked about first, unless the call is wrong whatever it says.
  spec is_wrong = @call is some(made) and made.is_wrong(@count)
  claim if is_wrong { result == [:retract] }
  claim if not is_wrong and @batch_to_rule_on() is some(batch) {
    result.starts_with([:rule(batch, :set_aside), :rule(batch, :kept)])
      and result.size == (if @has_weakened_call() { 3 } else { 2 })
  }

  claim if not is_wrong and @has_weakened_call() and @batch_to_rule_on() is none {
    result == [:retract, :stand_by]
  }

  claim if @batch_to_rule_on() is none {
    result.has(:retract) == (@call is not none) and every party: Party {
      result.has(:call(party)) == (@call is none and @count.lead(party) > 0)
    }
  }

  var choices: List<Decision> = [:retract]
  if not @has_wrong_call() and @batch_to_rule_on() is some(batch) {
    choices = [:rule(batch, :set_aside), :rule(batch, :kept)]
    if @has_weakened_call() { choices.push(:retract) }
  } else if @has_weakened_call() {
    choices.push(:stand_by)
  } else if @call is none and @count.leader() is some(leader) {
    choices = [:call(leader), :wait]
  }

  choices.filter(decision => @allows(decision))
}

// Returns the choice that the desk recommends, if there is one.
pub fn Race.urged(self) -> Decision? {
  claim if result is some(decision) { @reason() is not none and @choices().has(decision) }
  claim every party: Party {
    (result == Decision.call(party))
      == (@reason() is some(:likely | :certain) and @count.lead(party) > 0)
  }

  claim (result == Decision.wait) == (@reason() == Reason.shaky and @choices().has(:wait))

  // A report that awaits a ruling is asked about first. After that, the figures decide.
  spec is_favored = @call is some(made) and @count.favors(made.party)
  claim if @has_wrong_call() {
    result == Decision.retract
  } else if @batch_to_rule_on() is some(batch) {
    result == Decision.rule(batch, :set_aside)
  } else if @has_weakened_call() {
    result == if is_favored { Decision.stand_by } else { Decision.retract }
  }

  // The harm to rule out: the desk talks the editor out of a call that it expects to win.
  claim if result == Decision.retract and @call is some(made) {
    not is_favored and (@count.lead(made.party) <= 0 or @count.outlook() is not :likely | :certain)
  }

  // The harm to rule out: the desk urges a call that its own gauge expects to lose.
  claim if result is some(:call(party)) and @count.needed_share(party.rival()) is some(needed) {
    @count.expected_share(party.rival()) is some(expected) and expected < needed
  }

  choices = @choices()
  match try @reason() {
    :shaky => if choices.has(:wait) { Decision.wait } else { none }
    :weakened if choices.has(:stand_by) and @has_favored_call() => Decision.stand_by
    else => choices.first()
  }
}

// The harm to rule out: a call loses ground, and the editor isn't told. By Evening's claims, a
// race has always kept up, and keeps its call's best until the editor retracts it or stands by it.
pub proof fn lost_ground_comes_back(earlier: Race, later: Race, party: Party) {
  require earlier.called_for() == party and later.called_for() == party
  require earlier.has_kept_up() and keeps_best(earlier.call, later.call)
  require every batch in earlier.count.batches { not awaits_ruling(batch) }

  spec was = strength_of(party, earlier.count)
  spec now = strength_of(party, later.count)
  claim if was.rival_needs - now.rival_needs >= 30 or Int(now.footing) < Int(was.footing) {
    later.reason() == Reason.weakened
  }
}
