import ./samples {
  certain_race, close_race, likely_race, mirrored, race_of, report, shaky_race, tied_race,
}

// Each party has a certain seat, so the race decides the Assembly.
fn decided_by(race: Race) -> List<Race> { [certain_race(), race, mirrored(certain_race())] }

fn called_for_harbor(races: [Race]) -> Assembly {
  var assembly = Assembly()
  expect assembly.decide(:call(:harbor), races, 10)
  assembly
}

test "it can be called only for a party that leads in most races" {
  expect Assembly().choices(decided_by(close_race()), none) == [:decide(:call(:harbor))]
  expect Assembly().choices(decided_by(likely_race()), none)
    == [:decide(:call(:harbor)), :decide(:wait)]
  expect Assembly().choices(decided_by(certain_race()), none) == [:decide(:call(:harbor))]
  expect Assembly().choices(decided_by(race_of([])), none).is_empty()
  expect not Assembly().allows(:call(:upland), decided_by(close_race()))
}

test "a wait ends when the outlook or its party changes, even if it changes back" {
  races = decided_by(likely_race())
  var assembly = Assembly()
  expect assembly.decide(:wait, races, 10)
  assembly.follow(decided_by(race_of([report(660, 340), report(660, 340)])))
  expect assembly.reason(races) is none
    and assembly.choices(races, none) == [:decide(:call(:harbor))]
  assembly.follow(decided_by(each(close_race(), certain_race(), mirrored(likely_race()))))
  assembly.follow(races)
  expect assembly.reason(races) == Reason.likely
}

test "a call weakens below its best step, until the editor stands by it" {
  ladder = [race_of([]), close_race(), shaky_race(), likely_race(), certain_race()]
  (best, now) = (each(1..5), each(0..5))
  var assembly = called_for_harbor(decided_by(close_race()))
  assembly.follow(decided_by(ladder[best]))
  races = decided_by(ladder[now])
  assembly.follow(races)
  expect Int(majority_step_by_figures(races, :harbor)) == now
  expect assembly.has_weakened_call(races) == (now < best)
  expect assembly.decide(:stand_by, races, 20) == (now < best)
  expect not assembly.has_weakened_call(races)
}

test "a suspicious report makes the outlook shaky, but doesn't weaken a call by itself" {
  var races = decided_by(likely_race())
  var assembly = called_for_harbor(races)
  expect races[1].receive(2, report(90, 10, stage: :partial))
  assembly.follow(races)
  expect control_of(races) == :shaky(:harbor) and assembly.reason(races) is none
}

test "a gain from a suspicious report counts only once it's kept" {
  is_kept = each(false, true)
  var races = decided_by(close_race())
  var assembly = called_for_harbor(races)
  expect races[1].receive(1, report(900, 100))
  assembly.follow(races)
  if is_kept { expect races[1].decide(:rule(1, :kept), 20) }
  assembly.follow(races)
  expect races[1].decide(:rule(1, :set_aside), 20)
  assembly.follow(races)
  expect assembly.has_weakened_call(races) == is_kept
}

test "nor does such a gain count because another race's suspicious report is a loss" {
  var races = [certain_race(), close_race(), likely_race()]
  expect races[2].receive(2, report(200, 800))
  var assembly = called_for_harbor(races)
  expect races[1].receive(1, report(900, 100))
  assembly.follow(races)
  expect races[1].decide(:rule(1, :set_aside), 20)
  expect not assembly.has_weakened_call(races)
}

test "a weakened call can't be stood by while any report awaits a ruling, or once it's wrong" {
  assembly = called_for_harbor(decided_by(likely_race()))
  var races = decided_by(close_race())
  expect assembly.choices(races, none) == [:decide(:retract), :decide(:stand_by)]
  expect races[2].receive(0, report(100, 900, revision: 2))
  expect assembly.asks_for_ruling(races) and assembly.urged(races, none) == Choice.refer_to(2)
  expect assembly.choices(races, none) == [:refer_to(2), :decide(:retract)]

  races[0] = tied_race()
  races[1] = mirrored(certain_race())
  expect assembly.has_wrong_call(races) and assembly.reason(races) == Reason.weakened
  expect not assembly.asks_for_ruling(races)
    and assembly.choices(races, none) == [:decide(:retract)]
}
