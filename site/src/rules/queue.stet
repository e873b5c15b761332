// What needs the editor, in the order that it should be seen.
import ./assembly { Assembly }
import ./race { Decision, Race, Reason }
import ./votes { Share, whole }

// Something that the editor can open and call.
pub type Contest = race(Size) | assembly

// What the editor is offered about a contest. A referral decides nothing. It opens a race whose
// report should be ruled on first.
pub type Choice = decide(Decision) | refer_to(race: Size)

// `need` is the share that the trailing candidate needs, or the whole if none would do. The
// Assembly has the whole. `reason` is none for a race that's there only because it's watched.
pub data Entry { key contest: Contest, reason: Reason?, is_watched: Bool, need: Share }

// Weakened calls come first, then the watched race, and then the other reasons in their order.
fn Entry.rank(self) -> Int {
  match @reason {
    some(:weakened) => 0
    some(reason) if not @is_watched => 1 + Int(reason)
    else => 1
  }
}

// Within a rank, the Assembly comes first, and then the most decisive lead.
pub fn queue_of(races: [Race], assembly: Assembly, watched: Size?) -> List<Entry> {
  claim every entry in result {
    match entry.contest {
      :race(id) => id < races.size and races[id].reason() == entry.reason
      :assembly => assembly.reason(races) == entry.reason
    }
  }

  claim if assembly.reason(races) is not none {
    any entry in result { entry.contest == :assembly }
  }

  claim every id in 0..races.size {
    if races[id].reason() is not none {
      any entry in result { entry.contest == :race(id) }
    }
  }

  claim every id in 0..races.size {
    if races[id].batch_to_rule_on() is not none {
      any entry in result { entry.contest == :race(id) }
    }
  }

  claim every later in 0..result.size {
    every earlier in 0..later {
      if result[later].reason == Reason.weakened { result[earlier].reason == Reason.weakened }
    }
  }

  claim every later in 0..result.size {
    every earlier in 0..later {
      if result[later].contest == :assembly and result[earlier].contest != :assembly {
        result[later].reason is some(its)
          and its != :weakened
          and (result[earlier].is_watched
            or (result[earlier].reason is some(other) and Int(other) < Int(its)))
      }
    }
  }

  // The watched race has exactly one card, and only a weakened call is ahead of that.
  claim if watched is some(id) and id < races.size {
    result.count(entry => entry.contest == :race(id)) == 1
  }

  claim every entry in result {
    entry.is_watched == (entry.contest is :race(id) and watched == id)
      and (entry.is_watched or entry.reason is not none)
  }

  claim every later in 0..result.size {
    every earlier in 0..later {
      if result[later].is_watched { result[earlier].reason == Reason.weakened }
    }
  }

  // The harm to rule out: watching hides something that needs the editor, or adds to the number.
  claim result.count(entry => entry.reason is not none)
    == races.count(race => race.reason() is not none)
      + (if assembly.reason(races) is none { 0 } else { 1 })

  var entries = List<Entry>()
  for id, race in races {
    invariant every entry in entries {
      entry.contest is :race(at)
        and at < id
        and entry.reason == races[at].reason()
        and entry.is_watched == (watched == at)
        and (entry.is_watched or entry.reason is not none)
    }

    invariant if watched is some(at) {
      entries.count(entry => entry.contest == :race(at)) == (if at < id { 1 } else { 0 })
    }

    invariant entries.count(entry => entry.reason is not none)
      == races[..id].count(earlier => earlier.reason() is not none)

    (reason, is_watched) = (race.reason(), watched == id)
    if reason is not none or is_watched {
      entries.push(Entry { contest: :race(id), reason, is_watched, need: trailing_need(race) })
    }
  }

  if assembly.reason(races) is some(reason) {
    entries.push(Entry { contest: :assembly, reason, is_watched: false, need: whole })
  }

  entries.sort_by(entry => (entry.rank(), entry.contest != :assembly, -entry.need))
  entries
}

// Returns the queue's first race with a report that awaits a ruling, if the editor should see to
// that before they retract the Assembly's call.
pub fn race_to_rule_on(races: [Race], assembly: Assembly, watched: Size?) -> Size? {
  claim if result is some(id) { id < races.size and races[id].batch_to_rule_on() is not none }
  claim (result is not none)
    == (assembly.has_weakened_call(races)
      and not assembly.has_wrong_call(races)
      and any race in races { race.batch_to_rule_on() is not none })

  if not assembly.asks_for_ruling(races) { return none }
  queue = queue_of(races, assembly, watched)
  first = try queue.first_where(
    entry => entry.contest is :race(id) and races[id].batch_to_rule_on() is not none
  )

  if first.contest is :race(id) { id } else { none }
}

fn trailing_need(race: Race) -> Share {
  leader = race.count.leader() else return whole / 2
  race.count.needed_share(leader.rival()) else whole
}
