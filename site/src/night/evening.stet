// A night in progress. The clock brings reports, and the editor makes decisions.
import ../rules/assembly { Assembly }
import ../rules/call { Minute }
import ../rules/certainty { could_remain, is_beyond_reach, lead_in }
import ../rules/control { control_of, leader_of }
import ../rules/queue { Choice, Contest }
import ../rules/race { Decision, Race, Reason, has_earned_best, keeps_best }
import ../rules/votes { Ballots, Party }
import ./script { Dispatch, Script }

// One of the editor's decisions. A night can be played again from these.
pub data Move { minute: Minute, contest: Contest, decision: Decision }

// How a race stood after a ruling, or once a minute's reports were all in.
pub data Point { minute: Minute, harbor_lead: Int, out: Ballots, is_certain: Bool }

// The first `delivered` of the dispatches have arrived. Each race has a trail of its points.
pub type Evening {
  pub readonly minute: Minute = 0,
  pub readonly races: List<Race>,
  pub readonly assembly: Assembly = Assembly(),
  pub readonly trails: List<List<Point>>,
  pub readonly moves: List<Move> = [],
  dispatches: List<Dispatch>,
  delivered: Size = 0,
}
  // Each call is just the editor's last word on it, and only `decide` adds to their moves.
  claim every id, race in @races { is_as_decided(race, last_word(@moves, :race(id))) }
  claim is_assembly_as_decided(@assembly, last_word(@moves, :assembly))
  claim every method except [decide] { @moves == old @moves }
  // No call's best lags behind what the editor sees.
  claim every race in @races { race.has_kept_up() }
  // The chart and the review read the trails, so each has to end with how its race stands now.
  claim @trails.size == @races.size
  claim every id in 0..@races.size {
    @trails[id].last() is some(point) and describes(point, @races[id])
  }
  // Each batch holds just one of the reports that have arrived for it, and none of them is newer.
  claim @delivered <= @dispatches.size
  claim every id, race in @races {
    every place, batch in race.count.batches {
      if batch.report is some(report) {
        any i in 0..@delivered {
          @dispatches[i].race == id
            and @dispatches[i].batch == place
            and @dispatches[i].report == report
        }
      }
    }
  }
  claim every i in 0..@delivered { is_taken_in(@dispatches[i], @races) }

// Returns the latest move that called the contest, or retracted its call.
spec fn last_word(moves: [Move], contest: Contest) -> Move? {
  latest = moves.last() else return none
  if latest.contest == contest and latest.decision is :call(_) | :retract { return latest }
  last_word(moves[..moves.size - 1], contest)
}

spec fn is_as_decided(race: Race, word: Move?) -> Bool {
  if word is some(move) and move.decision is :call(party) {
    race.call is some(made) and made.party == party and made.minute == move.minute
  } else {
    race.call is none
  }
}

spec fn is_assembly_as_decided(assembly: Assembly, word: Move?) -> Bool {
  if word is some(move) and move.decision is :call(party) {
    assembly.call is some(made) and made.party == party and made.minute == move.minute
  } else {
    assembly.call is none
  }
}

spec fn is_taken_in(dispatch: Dispatch, races: [Race]) -> Bool {
  race = races.get(dispatch.race) else return false
  batch = race.count.batches.get(dispatch.batch) else return false
  batch.report is some(held) and held.revision >= dispatch.report.revision
}

spec fn describes(point: Point, race: Race) -> Bool {
  batches = race.count.batches
  point.harbor_lead == lead_in(batches, :harbor)
    and point.out == batches.sum(could_remain)
    and point.is_certain == (is_beyond_reach(batches, :harbor) or is_beyond_reach(batches, :upland))
}

pub fn Evening.new(script: Script) -> Evening {
  require script.is_unplayed()
  claim result.races == script.races and result.dispatches == script.dispatches
  claim result.moves.is_empty()

  trails: List<List<Point>> = script.races.map(race => [point_of(race, 0)])
  Evening { races: script.races, trails, dispatches: script.dispatches }
}

// Returns the evening as it was at `minute`, after these moves.
pub fn replay(script: Script, moves: [Move], minute: Minute) -> Evening {
  require script.is_unplayed()

  // It tries every move, and makes none of its own.
  claim Evening.decide.calls.size == moves.size
  claim every made in result.moves {
    any given in moves {
      given.contest == made.contest and given.decision == made.decision
    }
  }

  var evening = Evening(script)
  for move in moves {
    evening.run_until(move.minute)
    _ = evening.decide(move.contest, move.decision)
  }

  evening.run_until(minute)
  evening
}

fn point_of(race: Race, minute: Minute) -> Point {
  claim describes(result, race) and result.minute == minute

  count = race.count
  is_certain = count.outlook() == :certain
  Point { minute, harbor_lead: count.lead(:harbor), out: count.most_out(), is_certain }
}

pub fn Evening.is_over(self) -> Bool { @delivered >= @dispatches.size }

pub fn Evening.arrived(self) -> [Dispatch] { @dispatches[..@delivered] }

pub fn Evening.reason_for(self, contest: Contest) -> Reason? {
  if contest is :race(id) { @races[id].reason() } else { @assembly.reason(@races) }
}

pub fn Evening.choices_for(self, contest: Contest, watched: Size?) -> List<Choice> {
  :race(id) = contest else return @assembly.choices(@races, watched)
  @races[id].choices().map(decision => Choice.decide(decision))
}

pub fn Evening.urged_for(self, contest: Contest, watched: Size?) -> Choice? {
  :race(id) = contest else return @assembly.urged(@races, watched)
  @races[id].urged().map(decision => Choice.decide(decision))
}

// Returns who it's called for, and when that call was made.
pub fn Evening.call_in(self, contest: Contest) -> (Party, Minute)? {
  claim if last_word(@moves, contest) is some(move) and move.decision is :call(party) {
    result == (party, move.minute)
  } else {
    result is none
  }

  :race(id) = contest else return @assembly.call.map(made => (made.party, made.minute))
  @races[id].call.map(made => (made.party, made.minute))
}

pub fn Evening.has_wrong_call(self, contest: Contest) -> Bool {
  if contest is :race(id) { @races[id].has_wrong_call() } else { @assembly.has_wrong_call(@races) }
}

pub fn Evening.is_waiting_on(self, contest: Contest) -> Bool {
  if contest is :race(id) { @races[id].is_waiting } else { @assembly.waiting_on is not none }
}

pub fn Evening.reports_set_aside_in(self, contest: Contest) -> Int {
  :race(id) = contest else return @races.sum(race => race.count.reports_set_aside())
  @races[id].count.reports_set_aside()
}

// Returns the party that it could be called for.
pub fn Evening.leader_in(self, contest: Contest) -> Party? {
  if contest is :race(id) { @races[id].count.leader() } else { leader_of(@races) }
}

// Returns the party that its card's figures name. The Assembly's names none until it's Shaky.
pub fn Evening.front_runner_in(self, contest: Contest) -> Party? {
  if contest is :race(id) { @races[id].count.leader() } else { control_of(@races).party() }
}

spec fn have_same_calls(a: [Race], b: [Race]) -> Bool {
  a.size == b.size and every id in 0..a.size { a[id].called_for() == b[id].called_for() }
}

// Lets one minute pass. The clock stops at the last report.
pub fn Evening.tick(edit self) {
  claim have_same_calls(@races, old @races)

  // The reports that it delivers are the next ones, and it stops only at one that isn't due.
  claim @dispatches == old @dispatches and @delivered >= old @delivered
  claim every i in old @delivered..@delivered { @dispatches[i].minute <= @minute }
  claim if @dispatches.get(@delivered) is some(next) {
    @minute == old @minute + 1 and next.minute > @minute
  }

  // A batch is left alone, or else has a newer report, which is counted whatever was ruled before.
  claim every id, race in old @races {
    every place, was in race.count.batches {
      @races[id].count.batches.get(place) is some(now)
        and (now == was or (now.report is some(report) and now == was.after(report)))
    }
  }

  // The harm to rule out: the editor is judged by figures that they never saw. A call's best is no
  // better than it was or than its race now stands, and a trail gains at most the present point.
  claim every id, was in old @races {
    keeps_best(was.call, @races[id].call) and has_earned_best(@races[id], was.call)
  }

  claim every id, was in old @trails {
    @trails[id] == was
      or (@trails[id].last() is some(now) and now.minute == @minute and @trails[id] == was + [now])
  }

  // The Assembly keeps up with each minute's reports.
  claim old @is_over() or @assembly.has_followed(old @assembly, @races)

  if @is_over() { return }
  @minute += 1
  var has_news = List.filled(@races.size, false)
  while @dispatches.get(@delivered) is some(next) and next.minute <= @minute {
    invariant has_news.size == @races.size and every id, was in old @races {
      @races[id].call == was.call and (has_news[id] or @races[id] == was)
    }

    if @races[next.race].receive(next.batch, next.report) { has_news[next.race] = true }
    @delivered += 1
  }

  // A minute's reports are seen together, so nothing goes by what stood between them.
  for id in 0..@races.size {
    invariant every later in id..@races.size { has_news[later] or @races[later].has_kept_up() }

    if not has_news[id] { continue }
    @races[id].follow()
    @trails[id].push(point_of(@races[id], @minute))
  }

  @assembly.follow(@races)
}

pub fn Evening.run_until(edit self, minute: Minute) {
  claim have_same_calls(@races, old @races)

  while @minute < minute and not @is_over() { @tick() }
}

// Runs until a race or the Assembly needs the editor for a new reason, a call becomes wrong, or the
// watched race has a report. Returns true if it has.
pub fn Evening.skip_ahead(edit self, watched: Size?) -> Bool {
  claim have_same_calls(@races, old @races)

  claim @dispatches == old @dispatches and @delivered >= old @delivered
  claim result == (any i in old @delivered..@delivered { watched == @dispatches[i].race })

  contests: List<Contest> = List.filled_by(@races.size, id => Contest.race(id)) + [Contest.assembly]
  while not @is_over() {
    before = contests.map(contest => (@reason_for(contest), @has_wrong_call(contest)))
    seen = @delivered
    @tick()
    if @arrived()[seen..].any(dispatch => watched == dispatch.race) { return true }
    for place, contest in contests {
      (old_reason, was_wrong) = before[place]
      if @reason_for(contest) is some(reason) and old_reason != reason { return false }
      if @has_wrong_call(contest) and not was_wrong { return false }
    }
  }

  false
}

// Returns false if there's no such race, or the decision isn't allowed.
pub fn Evening.decide(edit self, contest: Contest, decision: Decision) -> Bool {
  claim @races.size == old @races.size
  claim every other in 0..@races.size {
    contest == :race(other) or @races[other] == (old @races)[other]
  }

  // Only a ruling in a race can touch the Assembly, and not even that calls it or retracts it.
  claim if contest != :assembly {
    @assembly.called_for() == old @assembly.called_for()
      and (decision is :rule(_, _) or @assembly == old @assembly)
  }

  claim if result and decision is :rule(_, _) { @assembly.has_followed(old @assembly, @races) }
  claim result == match contest {
    :race(id) => id < @races.size and (old @races)[id].allows(decision)
    :assembly => (old @assembly).allows(decision, old @races)
  }

  claim if result {
    @moves == old @moves + [Move { minute: @minute, contest, decision }]
  }

  claim if not result { self == old self }

  match contest {
    :race(id) => {
      if id >= @races.size or not @races[id].decide(decision, @minute) { return false }
      if decision is :rule(_, _) {
        @trails[id].push(point_of(@races[id], @minute))
        @assembly.follow(@races)
      }
    }
    :assembly => if not @assembly.decide(decision, @races, @minute) { return false }
  }

  @moves.push(Move { minute: @minute, contest, decision })
  true
}
