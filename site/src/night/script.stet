// Makes up a whole night's returns from its number.
import random { Rng }
import ../rules/batch { BallotType, Batch, Report }
import ../rules/call { Minute }
import ../rules/count { Count }
import ../rules/race { Race, Seat }
import ../rules/votes { Votes, whole }
import ./clerk
import ./names { District, places }

// Harbor's edge in each seat, in tenths of a point. Some seats are safe, and several are close.
const edges: List<Int> = [-105, -75, -50, -32, -20, -10, -4, 0, 4, 10, 20, 32, 50, 75, 105]

// Now and then a batch really does vote oddly, so that not every suspicious report is wrong.
const upset_chance = 0.02
const upset = 200

// A report, with when it arrives and which batch of which race it's for.
pub data Dispatch { minute: Minute, race: Size, batch: Size, report: Report }

// The races as the polls close, and every report to come, in order.
pub data Script { races: List<Race>, dispatches: List<Dispatch> }

pub fn Script.is_unplayed(self) -> Bool { @races.all(is_unplayed) }

fn is_unplayed(race: Race) -> Bool {
  race.call is none and race.count.batches.all(batch => batch.report is none)
}

// What the desk doesn't know yet about a batch.
data Plan { batch: Batch, truth: Votes, due: Minute }

// How a type of ballot differs: its part of the vote, its lean to Harbor, and when it's counted.
data Habit { percent: Int, lean: Int, first: Minute, last: Minute }

table habit_of(ballot_type: BallotType) -> Habit {
  :early     => Habit { percent: 28, lean: 20, first: 3, last: 60 }
  :in_person => Habit { percent: 46, lean: -55, first: 35, last: 170 }
  :mail      => Habit { percent: 26, lean: 75, first: 130, last: 250 }
}

pub fn script_for(night: Int) -> Script {
  claim result.is_unplayed()

  var rng = random.new(night), races = List<Race>(), dispatches = List<Dispatch>()
  seat_edges = rng.sample(edges, places.size)
  for race, seat in seats(edit rng) {
    plans = plan_race(edit rng, seat_edges[race])
    races.push(Race(seat, Count { batches: plans.map(plan => plan.batch) }))
    for batch, plan in plans {
      for revision, filing in clerk.filings(edit rng, plan.batch, plan.truth, plan.due) {
        report = Report { revision, stage: filing.stage, votes: filing.votes }
        dispatches.push(Dispatch { minute: filing.minute, race, batch, report })
      }
    }
  }

  dispatches.sort_by(dispatch => dispatch.minute)
  Script { races, dispatches }
}

fn seats(edit rng: Rng) -> List<Seat> {
  firsts = rng.sample(names.first_names, places.size * 2)
  lasts = rng.sample(names.surnames, places.size * 2)
  List.filled_by(places.size, i => Seat {
    name: places[i].name,
    harbor_candidate: "{firsts[2 * i]} {lasts[2 * i]}",
    upland_candidate: "{firsts[2 * i + 1]} {lasts[2 * i + 1]}",
  })
}

// Each type of ballot has a swing of its own, so the early returns can mislead about the mail.
fn plan_race(edit rng: Rng, edge: Int) -> List<Plan> {
  claim every plan in result { plan.batch.report is none }

  var plans = List<Plan>()
  swings = BallotType.all.map(_ => rng.between(-45, 45))
  for district in District.all {
    name = rng.choice(district.names()) else panic("every kind of district has names")
    for ballot_type in BallotType.all {
      habit = habit_of(ballot_type)
      issued = district.voters * habit.percent * rng.between(80, 120) / 10_000
      batch = Batch(name, ballot_type, issued, whole / 2 + edge + district.lean + habit.lean)
      truth = cast_votes(edit rng, batch, swings[Int(ballot_type)])
      plans.push(Plan { batch, truth, due: district.delay + rng.between(habit.first, habit.last) })
    }
  }

  plans
}

fn cast_votes(edit rng: Rng, batch: Batch, swing: Int) -> Votes {
  var share = batch.usual + swing + rng.between(-35, 35)
  if rng.chance(upset_chance) {
    share += if batch.usual < whole / 2 { upset } else { -upset }
  }

  total = batch.issued * rng.between(92, 99) / 100
  harbor = total * share / whole
  Votes { harbor, upland: total - harbor }
}
