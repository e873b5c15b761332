// The editor's call of the Assembly. It reads the races' counts, and neither reads nor changes
// their calls.
import ./call { Minute }
import ./certainty { is_beyond_reach }
import ./control {
  Control, Step, can_reach_majority, control_of, has_certain_majority, leader_of, majority_step,
  most_races_are, need_of, seat_step_by_outlook,
}
import ./count { Count }
import ./queue { Choice, race_to_rule_on }
import ./race { Decision, Race, Reason, awaits_ruling }
import ./votes { Party }

// `best` is the party's best step since the editor made the call or last stood by it.
pub data AssemblyCall { party: Party, minute: Minute, best: Step }

// `waiting_on` keeps the Assembly out of the queue until its outlook is something else.
pub type Assembly {
  pub readonly call: AssemblyCall? = none,
  pub readonly waiting_on: Control? = none,
}

pub fn Assembly.new() -> Assembly { Assembly {} }

pub fn Assembly.called_for(self) -> Party? { @call?.party }

// For a call, likely goes by the figures alone, whether or not a report is suspicious.
fn seat_step_by_figures(count: Count, party: Party) -> Step {
  claim (result == :certain) == is_beyond_reach(count.batches, party)
  claim (result is :likely | :certain) == count.favors(party)
  claim (result == :not_leading) == (count.lead(party) <= 0)

  step = seat_step_by_outlook(count, party)
  if step == :shaky and count.favors(party) { :likely } else { step }
}

pub fn majority_step_by_figures(races: [Race], party: Party) -> Step {
  claim (result == :certain) == has_certain_majority(races, party)
  claim (result is :likely | :certain)
    == (races.count(race => race.count.favors(party)) * 2 > races.size)
  claim (result != :not_leading) == (leader_of(races) == party)

  steps = seat_steps_by_figures(races, party)
  prove steps.count(held => Int(held) >= Int(Step.certain))
    == races.count(race => is_beyond_reach(race.count.batches, party))
  prove steps.count(held => Int(held) >= Int(Step.likely))
    == races.count(race => race.count.favors(party))
  prove steps.count(held => Int(held) >= Int(Step.leading))
    == races.count(race => race.count.lead(party) > 0)
  majority_step(steps)
}

fn seat_steps_by_figures(races: [Race], party: Party) -> List<Step> {
  races.map(race => seat_step_by_figures(race.count, party))
}

// What a race gains from a suspicious report doesn't count until the editor keeps that, or setting
// it aside would look like a weakening.
fn earned_majority_step(races: [Race], party: Party) -> Step {
  claim Int(result) <= Int(majority_step_by_figures(races, party))
  claim if none_awaits_ruling(races) { result == majority_step_by_figures(races, party) }

  shown = seat_steps_by_figures(races, party)
  earned: List<Step> = List.filled_by(
    races.size,
    id => weaker_of(
      shown[id],
      seat_step_by_figures(races[id].count.without_awaiting_ruling(), party),
    ),
  )

  prove every step: Step {
    earned.count(held => Int(held) >= Int(step)) <= shown.count(held => Int(held) >= Int(step))
  } by {
    fewer_reach(earned, shown, step)
  }

  prove if none_awaits_ruling(races) {
    every id in 0..races.size { races[id].count.without_awaiting_ruling() == races[id].count }
  }

  majority_step(earned)
}

fn weaker_of(a: Step, b: Step) -> Step {
  if Int(a) < Int(b) { a } else { b }
}

proof fn fewer_reach(lower: [Step], higher: [Step], step: Step) {
  require lower.size == higher.size
  require every i in 0..lower.size { Int(lower[i]) <= Int(higher[i]) }
  claim lower.count(held => Int(held) >= Int(step)) <= higher.count(held => Int(held) >= Int(step))

  if lower.size > 0 { fewer_reach(lower[1..], higher[1..], step) }
}

spec fn none_awaits_ruling(races: [Race]) -> Bool {
  every race in races {
    every batch in race.count.batches { not awaits_ruling(batch) }
  }
}

fn any_awaits_ruling(races: [Race]) -> Bool {
  claim result == not none_awaits_ruling(races)

  races.any(race => race.batch_to_rule_on() is not none)
}

// This is the `earlier` Assembly once it has seen the races. A wait ends just when the outlook has
// changed. A call's best never falls, is never raised above what the editor could see, and keeps up
// with the counts while no report awaits a ruling.
pub spec fn Assembly.has_followed(self, earlier: Assembly, races: [Race]) -> Bool {
  is_held = earlier.waiting_on is some(held) and held == control_of(races)
  if @waiting_on != (if is_held { earlier.waiting_on } else { none }) { return false }
  was = earlier.call else return @call is none
  made = @call else return false
  now = majority_step_by_figures(races, made.party)
  made == AssemblyCall { ..was, best: made.best }
    and Int(was.best) <= Int(made.best) <= max(Int(was.best), Int(now))
    and (not none_awaits_ruling(races) or Int(made.best) >= Int(now))
}

// Catches up with the races, once their counts have changed.
pub fn Assembly.follow(edit self, races: [Race]) {
  claim @called_for() == old @called_for() and @call?.minute == old @call?.minute
  claim @has_followed(old self, races)

  if @waiting_on is some(held) and held != control_of(races) { @waiting_on = none }
  if edit @call is some(made) {
    earned = earned_majority_step(races, made.party)
    if Int(earned) > Int(made.best) { made.best = earned }
  }
}

pub fn Assembly.has_wrong_call(self, races: [Race]) -> Bool {
  claim result == (@call is some(made) and not can_reach_majority(races, made.party))

  @call is some(made) and need_of(races, made.party) == :out_of_reach
}

pub fn Assembly.has_weakened_call(self, races: [Race]) -> Bool {
  // The harm to rule out: the desk's party is no longer certain, or ahead, and the editor isn't
  // told.
  claim if @call is some(made) {
    if made.best == :certain and not has_certain_majority(races, made.party) { result }
  }

  claim if @call is some(made) {
    if made.best != :not_leading and leader_of(races) != made.party { result }
  }

  claim result
    == (@call is some(made)
      and (not can_reach_majority(races, made.party)
        or Int(majority_step_by_figures(races, made.party)) < Int(made.best)))

  made = @call else return false
  @has_wrong_call(races) or Int(majority_step_by_figures(races, made.party)) < Int(made.best)
}

fn Assembly.has_favored_call(self, races: [Race]) -> Bool {
  @call is some(made) and majority_step_by_figures(races, made.party) is :likely | :certain
}

// The call has weakened, but a report that awaits a ruling may be to blame.
pub fn Assembly.asks_for_ruling(self, races: [Race]) -> Bool {
  @has_weakened_call(races) and not @has_wrong_call(races) and any_awaits_ruling(races)
}

// Returns none if the Assembly doesn't need the editor.
pub fn Assembly.reason(self, races: [Race]) -> Reason? {
  claim (result == Reason.weakened) == @has_weakened_call(races)
  claim if result == Reason.certain {
    any party: Party { has_certain_majority(races, party) }
  }

  claim if @call is none {
    (result is not none) == (@waiting_on is none and control_of(races).party() is not none)
  }

  if @has_weakened_call(races) { return Reason.weakened }
  if @call is not none or @waiting_on is not none { return none }
  match control_of(races) {
    :certain(_) => Reason.certain
    :likely(_) => Reason.likely
    :shaky(_) => Reason.shaky
    :too_soon | :no_majority => none
  }
}

pub fn Assembly.allows(self, decision: Decision, races: [Race]) -> Bool {
  match decision {
    :call(party) => @call is none and leader_of(races) == party
    :retract => @call is not none
    :stand_by =>
      @has_weakened_call(races) and not @has_wrong_call(races) and not any_awaits_ruling(races)
    :wait => @reason(races) is some(:likely | :shaky)
    :rule(_, _) => false
  }
}

// Returns false, and changes nothing, if the decision isn't allowed.
pub fn Assembly.decide(edit self, decision: Decision, races: [Race], minute: Minute) -> Bool {
  claim result == old @allows(decision, races)
  claim if not result { self == old self }
  claim if result { decision is not :rule(_, _) }
  claim if result and decision is :call(party) {
    @call == AssemblyCall { party, minute, best: majority_step_by_figures(races, party) }
  }

  claim if result and decision is :retract { @call is none }
  claim if result and decision is :stand_by { not @has_weakened_call(races) }
  claim if result {
    @waiting_on == if decision is :wait { some(control_of(races)) } else { none }
  }

  claim if decision is not :call(_) | :retract {
    @called_for() == old @called_for() and @call?.minute == old @call?.minute
  }

  if not @allows(decision, races) { return false }
  @waiting_on = none
  match decision {
    :call(party) => @call = AssemblyCall {
      party,
      minute,
      best: majority_step_by_figures(races, party),
    }
    :retract => @call = none
    :stand_by => if edit @call is some(made) {
      made.best = majority_step_by_figures(races, made.party)
    }
    :wait => @waiting_on = control_of(races)
    :rule(_, _) => panic("the Assembly has no reports of its own")
  }

  true
}

// Returns what to put to the editor. The watched race only bears on where a referral leads.
pub fn Assembly.choices(self, races: [Race], watched: Size?) -> List<Choice> {
  claim every choice in result {
    match choice {
      :decide(decision) => @allows(decision, races)
      :refer_to(_) => @asks_for_ruling(races)
    }
  }

  claim result.has(:decide(:retract)) == (@call is not none)
  claim if @has_wrong_call(races) {
    result == [:decide(:retract)]
  } else if @asks_for_ruling(races) {
    result is [:refer_to(id), :decide(:retract)] and races[id].batch_to_rule_on() is not none
  } else if @has_weakened_call(races) {
    result == [:decide(:retract), :decide(:stand_by)]
  }

  claim every party: Party {
    result.has(:decide(:call(party))) == (@call is none and leader_of(races) == party)
  }

  claim result.has(:decide(:wait)) == (@reason(races) is some(:likely | :shaky))
  claim if result.has(:decide(:wait)) { control_of(races) is :likely(_) | :shaky(_) }

  if race_to_rule_on(races, self, watched) is some(id) { return [:refer_to(id), :decide(:retract)] }
  var decisions: List<Decision> = [:retract, :stand_by]
  if @call is none and leader_of(races) is some(leader) { decisions = [:call(leader), :wait] }
  decisions.filter(decision => @allows(decision, races)).map(decision => Choice.decide(decision))
}

// Returns the choice that the desk recommends, if there is one.
pub fn Assembly.urged(self, races: [Race], watched: Size?) -> Choice? {
  claim if result is some(choice) {
    @reason(races) is not none and @choices(races, watched).has(choice)
  }

  claim every party: Party {
    (result == Choice.decide(:call(party)))
      == (@reason(races) is some(:likely | :certain) and control_of(races).party() == party)
  }

  claim (result == Choice.decide(:wait)) == (@reason(races) == Reason.shaky)

  // A report that awaits a ruling is asked about first. After that, the figures decide.
  spec is_favored =
    @call is some(made) and majority_step_by_figures(races, made.party) is :likely | :certain
  claim if @asks_for_ruling(races) {
    result is some(:refer_to(_))
  } else if @has_weakened_call(races) {
    result == Choice.decide(if is_favored { :stand_by } else { :retract })
  }

  // The harm to rule out: the desk talks the editor out of a call that it expects to win.
  claim if result == Choice.decide(:retract) and @call is some(made) {
    races.count(race => race.count.favors(made.party)) * 2 <= races.size
  }

  // The harm to rule out: the desk urges a call whose majority needs a race that's shaky.
  claim if result is some(:decide(:call(party))) {
    most_races_are(races, party, [:certain, :likely])
  }

  // A party that can't reach a majority doesn't lead in one, so the figures can't favor it.
  prove if @has_wrong_call(races) and @call is some(made) {
    leader_of(races) != made.party and not is_favored
  }

  choices = @choices(races, watched)
  match try @reason(races) {
    :shaky => Choice.decide(:wait)
    :weakened if choices.has(:decide(:stand_by)) and @has_favored_call(races) =>
      Choice.decide(:stand_by)
    else => choices.first()
  }
}
