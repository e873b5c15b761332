// The races that need the editor, in the order that they should be seen.
import ./race { Race, Reason }
import ./votes { Share, whole }

// Something that the editor can open and call.
pub type Contest = race(Size) | assembly

// `need` is the share that the trailing candidate needs, or the whole if none would do.
pub data Entry { key race: Size, reason: Reason, need: Share }

// The most urgent reason comes first, and then the most decisive lead.
pub fn queue_of(races: [Race]) -> List<Entry> {
  claim every entry in result {
    entry.race < races.size and races[entry.race].reason() == entry.reason
  }

  claim every id in 0..races.size {
    if races[id].reason() is not none {
      any entry in result { entry.race == id }
    }
  }

  claim every later in 0..result.size {
    every earlier in 0..later {
      if result[later].reason == :weakened { result[earlier].reason == :weakened }
    }
  }

  var entries = List<Entry>()
  for id, race in races {
    if race.reason() is some(reason) {
      entries.push(Entry { race: id, reason, need: trailing_need(race) })
    }
  }

  entries.sort_by(entry => (Int(entry.reason), -entry.need))
  entries
}

fn trailing_need(race: Race) -> Share {
  leader = race.count.leader() else return whole / 2
  race.count.needed_share(leader.rival()) else whole
}
