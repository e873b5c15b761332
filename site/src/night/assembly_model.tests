// A slow, plain model of the Assembly's call, written from README.md. It takes the rules' word for
// each race, and calls none of their code for the Assembly.
import random { Rng }
import ../rules/batch { Ruling }
import ../rules/count { Count }
import ../rules/queue { Choice, queue_of, race_to_rule_on }
import ../rules/race { Decision, Race, Reason }
import ../rules/votes { Party }
import ./evening { Evening, replay }
import ./script { script_for }

// From 0 for a race that the party doesn't lead, to 4 for one that's certain.
fn grade(count: Count, party: Party, is_by_figures: Bool) -> Int {
  if count.leader() != party { return 0 }
  if count.outlook() == :certain { return 4 }
  if count.outlook() == :likely or (is_by_figures and count.favors(party)) { return 3 }
  if count.outlook() == :shaky { 2 } else { 1 }
}

fn eighth_best(grades: [Int]) -> Int { grades.sorted()[7] }

fn step(races: [Race], party: Party) -> Int {
  eighth_best(races.map(race => grade(race.count, party, true)))
}

fn outlook(races: [Race]) -> (Party, Reason)? {
  for party in Party.all {
    match eighth_best(races.map(race => grade(race.count, party, false))) {
      4 => return (party, Reason.certain)
      3 => return (party, Reason.likely)
      2 => return (party, Reason.shaky)
      else => {}
    }
  }

  none
}

data Model { party: Party? = none, best: Int = 0, held: (Party, Reason)? = none }

fn Model.look(edit self, races: [Race]) {
  if @held != outlook(races) { @held = none }
  party = @party else return
  earned = races.map(
    race => min(
      grade(race.count, party, true),
      grade(race.count.without_awaiting_ruling(), party, true),
    )
  )

  @best = max(@best, eighth_best(earned))
}

fn Model.decide(edit self, decision: Decision, races: [Race]) {
  @held = if decision == :wait { outlook(races) } else { none }
  if decision is :call(party) { @party = party }
  if decision == :retract { @party = none }
  if @party is some(party) { @best = step(races, party) }
}

data Question { reason: Reason?, choices: List<Choice>, urged: Choice? = none }

fn weakened(choices: [Choice], urged: Choice) -> Question {
  Question { reason: Reason.weakened, choices, urged }
}

// `queued` has the races that are in the queue, in its order.
fn Model.question(self, races: [Race], queued: [Size]) -> Question {
  if @party is some(party) {
    (retract, stand_by) = (Choice.decide(:retract), Choice.decide(:stand_by))
    lost =
      races.count(race => race.count.outlook() == :tied or race.count.is_certain_for(party.rival()))

    if lost > 7 { return weakened([retract], retract) }
    if step(races, party) >= @best { return Question { reason: none, choices: [retract] } }
    if races.any(race => race.batch_to_rule_on() is not none) {
      first = queued.first_where(id => races[id].batch_to_rule_on() is not none)
      referral = Choice.refer_to(first else panic("a report that awaits a ruling is in the queue"))
      return weakened([referral, retract], referral)
    }

    return weakened([retract, stand_by], if step(races, party) >= 3 { stand_by } else { retract })
  }

  reason = if @held is none { outlook(races)?.1 } else { none }
  var choices = List<Choice>()
  for party in Party.all {
    if step(races, party) > 0 { choices.push(:decide(:call(party))) }
  }

  if reason is some(:likely | :shaky) { choices.push(:decide(:wait)) }
  urged = reason.map(given => if given == :shaky { Choice.decide(:wait) } else { choices[0] })
  Question { reason, choices, urged }
}

// Returns the question that the two agree on.
fn Model.check(self, evening: Evening) -> Question {
  queue = queue_of(evening.races, evening.assembly, none)
  queued = queue.filter_map(entry => if entry.contest is :race(id) { some(id) } else { none })
  question = @question(evening.races, queued)
  expect question == Question {
    reason: queue.first_where(entry => entry.contest == :assembly)?.reason,
    choices: evening.choices_for(:assembly, none),
    urged: evening.urged_for(:assembly, none),
  }

  expect evening.assembly.called_for() == @party
  question
}

// The editor sees to a race, and now and then sets aside or restores any of its reports.
fn work_a_race(edit evening: Evening, edit rng: Rng) {
  race = race_to_rule_on(evening.races, evening.assembly, none) else rng.below(15)
  ruling = if rng.chance(0.5) { Ruling.kept } else { Ruling.set_aside }
  offered = if rng.chance(0.8) { rng.choice(evening.races[race].choices()) } else { none }
  _ = evening.decide(:race(race), offered else :rule(rng.below(12), ruling))
}

test "whatever the editor does, the Assembly asks what a plain model does" {
  set_time_limit(2m)
  var asked = Set<Question>()
  nights: List<Int> = List.filled_by(40, night => night)
  for night in nights + [55, 1547] {
    var evening = Evening(script_for(night)), model = Model {}, rng = random.new(night)
    while not evening.is_over() {
      evening.tick()
      model.look(evening.races)
      var question = model.check(evening)
      if rng.chance(0.3) {
        work_a_race(edit evening, edit rng)
        model.look(evening.races)
        question = model.check(evening)
      }

      _ = asked.add(question)
      decisions = question.choices.filter_map(choice => if choice is :decide(decision) {
        some(decision)
      } else {
        none
      })

      if rng.chance(if question.reason is none { 0.02 } else { 0.3 })
          and rng.choice(decisions) is some(decision) {
        expect evening.decide(:assembly, decision)
        model.decide(decision, evening.races)
      }

      _ = model.check(evening)
    }

    expect replay(script_for(night), evening.moves, evening.minute) == evening
  }

  expect asked.any(question => question.urged is some(:refer_to(_)))
  for decision in [Decision.stand_by, :retract, :wait] {
    expect asked.any(question => question.urged == Choice.decide(decision))
  }
}
