// What's saved of a night, and how two tabs' saves are joined.
import json { Json }
import ../rules/call { Minute }
import ../rules/queue { Contest }
import ../rules/race { Decision }
import ./evening { Evening, Move, replay }
import ./script { script_for }

const first_night = 4

// The editor's shift starts at 10 PM, when there's enough in to work with.
pub const shift_start = 120

// A move in the shape that saves have, where one about the Assembly has no race.
pub data SavedMove { minute: Minute, race: Size?, decision: Decision }
pub SavedMove is Json

pub fn SavedMove.new(move: Move) -> SavedMove {
  claim result.move() == move

  race = if move.contest is :race(id) { some(id) } else { none }
  SavedMove { minute: move.minute, race, decision: move.decision }
}

fn SavedMove.move(self) -> Move {
  contest: Contest = if @race is some(id) { :race(id) } else { :assembly }
  Move { minute: @minute, contest, decision: @decision }
}

// The editor's latest word on what to watch. `race` is none if they stopped watching. `pressed` is
// when, in milliseconds, which tells whose word is later if two tabs differ.
pub data Watch { race: Size?, pressed: Int = 0 }
pub Watch is Json

fn is_later(watch: Watch?, other: Watch?) -> Bool {
  watch is some(ours) and (other is not some(theirs) or ours.pressed > theirs.pressed)
}

// A night is saved as its number and the editor's moves, from which the rest can be played again.
// `started` is when it was begun, in milliseconds, which tells two runs of one number apart.
pub data Saved {
  night: Int = first_night,
  minute: Int = shift_start,
  moves: List<SavedMove> = [],
  started: Int = 0,
  watch: Watch? = none,
}

pub Saved is Json

// Returns what a tab with this progress should carry on from, once it has `found` another's save.
// A browser has no lock on its storage, so that may have been written without the latest moves.
pub fn Saved.joined(self, found: Saved) -> Saved {
  spec is_same_run = found.night == @night and found.started == @started

  // The other tab's night is followed, and none of its moves or minutes is lost.
  claim result.night == found.night and result.started == found.started
  claim result.moves.starts_with(found.moves) and result.minute >= found.minute

  // Its clock can't take a move back, and no move carries over to a night that it has started.
  claim if is_same_run and @moves.starts_with(found.moves) { result.moves == @moves }
  claim if not is_same_run { result == found }

  // The watch is one of the two, and no press of it gives way to an earlier one or to none.
  claim result.watch == @watch or result.watch == found.watch
  claim every word in [@watch, found.watch] {
    if is_same_run and word is some(said) {
      result.watch is some(kept) and kept.pressed >= said.pressed
    }
  }

  if found.night != @night or found.started != @started { return found }
  latest = if is_later(@watch, found.watch) { @watch } else { found.watch }
  if not @moves.starts_with(found.moves) { return Saved { ..found, watch: latest } }
  Saved { ..self, minute: max(@minute, found.minute), watch: latest }
}

pub fn Saved.evening(self) -> Evening {
  claim before replay(_, moves, minute) {
    moves == @moves.map(saved => saved.move()) and minute == @minute
  }

  replay(script_for(@night), @moves.map(saved => saved.move()), @minute)
}
