// What needs the editor, in the order that it should be seen.
import ./assembly { Assembly }
import ./race { Race, Reason }
import ./votes { Share, whole }

// Something that the editor can open and call.
pub type Contest = race(Size) | assembly

// `need` is the share that the trailing candidate needs, or the whole if none would do. The
// Assembly has the whole.
pub data Entry { key contest: Contest, reason: Reason, need: Share }

// The most urgent reason comes first, then the Assembly, and then the most decisive lead.
pub fn queue_of(races: [Race], assembly: Assembly) -> List<Entry> {
  claim every entry in result {
    match entry.contest {
      :race(id) => id < races.size and races[id].reason() == entry.reason
      :assembly => assembly.reason(races) == entry.reason
    }
  }

  claim if assembly.reason(races) is not none {
    any entry in result { entry.contest == :assembly }
  }

  claim every id in 0..races.size {
    if races[id].reason() is not none {
      any entry in result { entry.contest == :race(id) }
    }
  }

  claim every id in 0..races.size {
    if races[id].batch_to_rule_on() is not none {
      any entry in result { entry.contest == :race(id) }
    }
  }

  claim every later in 0..result.size {
    every earlier in 0..later {
      if result[later].reason == :weakened { result[earlier].reason == :weakened }
    }
  }

  claim every later in 0..result.size {
    every earlier in 0..later {
      if result[later].contest == :assembly and result[earlier].contest != :assembly {
        Int(result[earlier].reason) < Int(result[later].reason)
      }
    }
  }

  var entries = List<Entry>()
  for id, race in races {
    if race.reason() is some(reason) {
      entries.push(Entry { contest: :race(id), reason, need: trailing_need(race) })
    }
  }

  if assembly.reason(races) is some(reason) {
    entries.push(Entry { contest: :assembly, reason, need: whole })
  }

  entries.sort_by(entry => (Int(entry.reason), entry.contest != :assembly, -entry.need))
  entries
}

// Returns the queue's first race with a report that awaits a ruling, if the editor should see to
// that before they retract the Assembly's call.
pub fn race_to_rule_on(races: [Race], assembly: Assembly) -> Size? {
  claim if result is some(id) { id < races.size and races[id].batch_to_rule_on() is not none }
  claim (result is not none)
    == (assembly.has_weakened_call(races)
      and not assembly.has_wrong_call(races)
      and any race in races { race.batch_to_rule_on() is not none })

  if not assembly.needs_ruling_first(races) { return none }
  queue = queue_of(races, assembly)
  first = try queue.first_where(
    entry => entry.contest is :race(id) and races[id].batch_to_rule_on() is not none
  )

  if first.contest is :race(id) { id } else { none }
}

fn trailing_need(race: Race) -> Share {
  leader = race.count.leader() else return whole / 2
  race.count.needed_share(leader.rival()) else whole
}
