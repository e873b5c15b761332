// The editor's call of the Assembly. It reads the races' counts, and neither reads nor changes
// their calls.
import ./call { Minute }
import ./control {
  Control, Step, can_reach_majority, control_of, has_certain_majority, leader_of, majority_step,
  need_of, step_in,
}
import ./count { Count }
import ./race { Decision, Race, Reason }
import ./votes { Party }

// `best` is the party's best step since the editor made the call or last stood by it.
pub data AssemblyCall { party: Party, minute: Minute, best: Step }

// `waiting_on` keeps the Assembly out of the queue until its outlook is something else.
pub type Assembly {
  pub readonly call: AssemblyCall? = none,
  pub readonly waiting_on: Control? = none,
}

pub fn Assembly.new() -> Assembly { Assembly {} }

pub fn Assembly.called_for(self) -> Party? { @call?.party }

// For a call, likely goes by the figures alone, whether or not a report is suspicious.
fn step_by_figures(count: Count, party: Party) -> Step {
  step = step_in(count, party)
  if step == :shaky and count.favors(party) { :likely } else { step }
}

pub fn step_of(races: [Race], party: Party) -> Step {
  claim (result == :certain) == has_certain_majority(races, party)
  claim (result != :not_leading) == (leader_of(races) == party)

  majority_step(races.map(race => step_by_figures(race.count, party)))
}

// What a race gains from a suspicious report doesn't count until the editor keeps that, or setting
// it aside would look like a weakening.
fn earned_step_in(count: Count, party: Party) -> Step {
  (shown, without) =
    (step_by_figures(count, party), step_by_figures(count.without_unruled(), party))
  if Int(without) < Int(shown) { without } else { shown }
}

fn earned_step_of(races: [Race], party: Party) -> Step {
  claim Int(result) <= Int(step_of(races, party))
  claim if not awaits_ruling(races) { result == step_of(races, party) }

  majority_step(races.map(race => earned_step_in(race.count, party)))
}

pub fn awaits_ruling(races: [Race]) -> Bool {
  races.any(race => race.batch_to_rule_on() is not none)
}

// Catches up with the races, once their counts have changed.
pub fn Assembly.follow(edit self, races: [Race]) {
  claim @called_for() == old @called_for() and @call?.minute == old @call?.minute
  claim @waiting_on == if old @waiting_on == control_of(races) { old @waiting_on } else { none }

  // A call's best never falls, and is never raised above what the editor could see.
  claim if old @call is some(was) and @call is some(made) {
    Int(was.best) <= Int(made.best) <= max(Int(was.best), Int(step_of(races, made.party)))
  }

  claim if @call is some(made) and not awaits_ruling(races) {
    Int(made.best) >= Int(step_of(races, made.party))
  }

  if @waiting_on is some(held) and held != control_of(races) { @waiting_on = none }
  if edit @call is some(made) {
    earned = earned_step_of(races, made.party)
    if Int(earned) > Int(made.best) { made.best = earned }
  }
}

pub fn Assembly.has_wrong_call(self, races: [Race]) -> Bool {
  claim result == (@call is some(made) and not can_reach_majority(races, made.party))

  @call is some(made) and need_of(races, made.party) == :out_of_reach
}

pub fn Assembly.has_weakened_call(self, races: [Race]) -> Bool {
  // The harm to rule out: the desk's party is no longer certain, or ahead, and the editor isn't
  // told.
  claim if @call is some(made) {
    if made.best == :certain and not has_certain_majority(races, made.party) { result }
  }

  claim if @call is some(made) {
    if made.best != :not_leading and leader_of(races) != made.party { result }
  }

  claim result
    == (@call is some(made)
      and (not can_reach_majority(races, made.party)
        or Int(step_of(races, made.party)) < Int(made.best)))

  made = @call else return false
  @has_wrong_call(races) or Int(step_of(races, made.party)) < Int(made.best)
}

// The call has weakened, but a report that awaits a ruling may be to blame.
pub fn Assembly.needs_ruling_first(self, races: [Race]) -> Bool {
  @has_weakened_call(races) and not @has_wrong_call(races) and awaits_ruling(races)
}

// Returns none if the Assembly doesn't need the editor.
pub fn Assembly.reason(self, races: [Race]) -> Reason? {
  claim (result == Reason.weakened) == @has_weakened_call(races)
  claim if result == Reason.certain {
    any party: Party { has_certain_majority(races, party) }
  }

  claim if @call is none {
    (result is not none) == (@waiting_on is none and control_of(races).party() is not none)
  }

  if @has_weakened_call(races) { return Reason.weakened }
  if @call is not none or @waiting_on is not none { return none }
  match control_of(races) {
    :certain(_) => Reason.certain
    :likely(_) => Reason.likely
    :shaky(_) => Reason.shaky
    :too_soon | :no_majority => none
  }
}

pub fn Assembly.allows(self, decision: Decision, races: [Race]) -> Bool {
  match decision {
    :call(party) => @call is none and leader_of(races) == party
    :retract => @call is not none
    :stand_by =>
      @has_weakened_call(races) and not @has_wrong_call(races) and not awaits_ruling(races)
    :wait => @reason(races) is some(:likely | :shaky)
    :rule(_, _) => false
  }
}

// Returns false, and changes nothing, if the decision isn't allowed.
pub fn Assembly.decide(edit self, decision: Decision, races: [Race], minute: Minute) -> Bool {
  claim result == old @allows(decision, races)
  claim if not result { self == old self }
  claim if result and decision is :call(party) {
    @call == AssemblyCall { party, minute, best: step_of(races, party) }
  }

  claim if result and decision is :retract { @call is none }
  claim if result and decision is :stand_by { not @has_weakened_call(races) }
  claim if result {
    @waiting_on == if decision is :wait { some(control_of(races)) } else { none }
  }

  claim if decision is not :call(_) | :retract {
    @called_for() == old @called_for() and @call?.minute == old @call?.minute
  }

  if not @allows(decision, races) { return false }
  @waiting_on = none
  match decision {
    :call(party) => @call = AssemblyCall { party, minute, best: step_of(races, party) }
    :retract => @call = none
    :stand_by => if edit @call is some(made) { made.best = step_of(races, made.party) }
    :wait => @waiting_on = control_of(races)
    :rule(_, _) => panic("the Assembly has no reports of its own")
  }

  true
}

// Returns the decisions to put to the editor. The first is urged, unless a ruling is needed first.
pub fn Assembly.choices(self, races: [Race]) -> List<Decision> {
  claim every decision in result { @allows(decision, races) }
  claim result.has(:retract) == (@call is not none)
  claim if @has_wrong_call(races) or @needs_ruling_first(races) { result == [:retract] }
  claim if @has_weakened_call(races) and not @has_wrong_call(races) and not awaits_ruling(races) {
    result == [:retract, :stand_by]
  }

  claim every party: Party {
    result.has(:call(party)) == (@call is none and leader_of(races) == party)
  }

  claim if result.has(:wait) { control_of(races) is :likely(_) | :shaky(_) }

  var choices: List<Decision> = [:retract, :stand_by]
  if @call is none and leader_of(races) is some(leader) { choices = [:call(leader), :wait] }
  choices.filter(decision => @allows(decision, races))
}
