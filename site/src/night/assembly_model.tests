// A slow, plain model of the Assembly's call, written from README.md. It takes the rules' word for
// each race, and calls none of their code for the Assembly.
import random { Rng }
import ../rules/batch { Ruling }
import ../rules/count { Count }
import ../rules/queue { queue_of, race_to_rule_on }
import ../rules/race { Decision, Race, Reason }
import ../rules/votes { Party }
import ./evening { Evening, replay }
import ./script { script_for }

// From 0 for a race that the party doesn't lead, to 4 for one that's certain.
fn grade(count: Count, party: Party, is_by_figures: Bool) -> Int {
  if count.leader() != party { return 0 }
  if count.outlook() == :certain { return 4 }
  if count.outlook() == :likely or (is_by_figures and count.favors(party)) { return 3 }
  if count.outlook() == :shaky { 2 } else { 1 }
}

fn eighth_best(grades: [Int]) -> Int { grades.sorted()[7] }

fn step(races: [Race], party: Party) -> Int {
  eighth_best(races.map(race => grade(race.count, party, true)))
}

fn outlook(races: [Race]) -> (Party, Reason)? {
  for party in Party.all {
    match eighth_best(races.map(race => grade(race.count, party, false))) {
      4 => return (party, Reason.certain)
      3 => return (party, Reason.likely)
      2 => return (party, Reason.shaky)
      else => {}
    }
  }

  none
}

data Model { party: Party? = none, best: Int = 0, held: (Party, Reason)? = none }

fn Model.look(edit self, races: [Race]) {
  if @held != outlook(races) { @held = none }
  party = @party else return
  earned = races.map(
    race => min(
      grade(race.count, party, true),
      grade(race.count.without_awaiting_ruling(), party, true),
    )
  )

  @best = max(@best, eighth_best(earned))
}

fn Model.decide(edit self, decision: Decision, races: [Race]) {
  @held = if decision == :wait { outlook(races) } else { none }
  if decision is :call(party) { @party = party }
  if decision == :retract { @party = none }
  if @party is some(party) { @best = step(races, party) }
}

data Question {
  reason: Reason?,
  choices: List<Decision>,
  urged: Decision? = none,
  asks_for_ruling: Bool = false,
}

fn Model.question(self, races: [Race]) -> Question {
  if @party is some(party) {
    lost =
      races.count(race => race.count.outlook() == :tied or race.count.is_certain_for(party.rival()))

    if lost > 7 {
      return Question { reason: Reason.weakened, choices: [:retract], urged: Decision.retract }
    }

    if step(races, party) >= @best { return Question { reason: none, choices: [:retract] } }
    if races.any(race => race.batch_to_rule_on() is not none) {
      return Question { reason: Reason.weakened, choices: [:retract], asks_for_ruling: true }
    }

    urged = if step(races, party) >= 3 { Decision.stand_by } else { Decision.retract }
    return Question { reason: Reason.weakened, choices: [:retract, :stand_by], urged }
  }

  reason = if @held is none { outlook(races)?.1 } else { none }
  var choices = List<Decision>()
  for party in Party.all {
    if step(races, party) > 0 { choices.push(:call(party)) }
  }

  if reason is some(:likely | :shaky) { choices.push(:wait) }
  urged = reason.map(given => if given == :shaky { Decision.wait } else { choices[0] })
  Question { reason, choices, urged }
}

fn Model.check(self, evening: Evening) {
  queue = queue_of(evening.races, evening.assembly, none)
  expect @question(evening.races) == Question {
    reason: queue.first_where(entry => entry.contest == :assembly)?.reason,
    choices: evening.choices_for(:assembly),
    urged: evening.assembly.urged(evening.races),
    asks_for_ruling: race_to_rule_on(evening.races, evening.assembly, none) is not none,
  }

  expect evening.assembly.called_for() == @party
}

// The editor sees to a race, and now and then sets aside or restores any of its reports.
fn work_a_race(edit evening: Evening, edit rng: Rng) {
  race = race_to_rule_on(evening.races, evening.assembly, none) else rng.below(15)
  ruling = if rng.chance(0.5) { Ruling.kept } else { Ruling.set_aside }
  offered = if rng.chance(0.8) { rng.choice(evening.choices_for(:race(race))) } else { none }
  _ = evening.decide(:race(race), offered else :rule(rng.below(12), ruling))
}

test "whatever the editor does, the Assembly asks what a plain model does" {
  set_time_limit(2m)
  var asked = Set<Question>()
  nights: List<Int> = List.filled_by(40, night => night)
  for night in nights + [55, 1547] {
    var evening = Evening(script_for(night)), model = Model {}, rng = random.new(night)
    while not evening.is_over() {
      evening.tick()
      model.look(evening.races)
      model.check(evening)
      if rng.chance(0.3) {
        work_a_race(edit evening, edit rng)
        model.look(evening.races)
        model.check(evening)
      }

      question = model.question(evening.races)
      _ = asked.add(question)
      if rng.chance(if question.reason is none { 0.02 } else { 0.3 })
          and rng.choice(question.choices) is some(decision) {
        expect evening.decide(:assembly, decision)
        model.decide(decision, evening.races)
      }

      model.check(evening)
    }

    expect replay(script_for(night), evening.moves, evening.minute) == evening
  }

  expect asked.any(question => question.asks_for_ruling)
  for decision in [Decision.stand_by, :retract, :wait] {
    expect asked.any(question => question.urged == decision)
  }
}
