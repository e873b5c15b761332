// The night that this tab is working, and what's watched. Each change is saved at once, and is
// dropped if another tab has saved something newer.
import json
import storage
import ../night/evening { Evening }
import ../night/saved { Saved, SavedMove, Watch }
import ../night/script { script_for }
import ../rules/queue { Contest }
import ../rules/race { Decision }
import ./clock

const save_key = "night"

live slot = storage.slot(save_key, Saved {}, on.outside_change: load())

pub var night = @slot.value.night
var started = @slot.value.started
var watch = @slot.value.watch
pub var tonight = saved_evening()

// Another tab has saved, and this one has yet to follow it.
var is_behind = false

pub live script = script_for(@night)
pub live watched = @watch?.race

// A reload would bring back the night just as it is.
tested claim @slot.value.night == @night and saved_evening() == @tonight
tested claim @slot.value.watch == @watch

fn saved_evening() -> Evening { @slot.value.evening() }

fn stored() -> Saved? { json.try_decode<Saved>(try Storage.get(:local, save_key)) }

fn progress() -> Saved {
  Saved {
    night: @night,
    minute: @tonight.minute,
    moves: @tonight.moves.map(move => SavedMove(move)),
    started: @started,
    watch: @watch,
  }
}

fn save() { @slot.set(progress()) }

// Another tab has moved on, so this one stops its clock and follows, and saves what that one
// missed.
fn load() {
  latest = stored().map(found => progress().joined(found)) else Saved {}
  take_up(latest)
  if latest != @slot.value { save() }
}

// Returns false if another tab has saved something that this one hasn't heard of. That may be a
// call, which saving would erase, so this tab then catches up in place of what it was about to do.
fn is_up_to_date() -> Bool {
  claim Storage.get(:local, save_key) called

  found = stored() else return true

  // A new night that couldn't be saved has yet to replace the one before it.
  if @slot.has_failed and found.started < @started { return true }
  @is_behind = @slot.value.joined(found) != @slot.value
  not @is_behind
}

task catch_up {
  run while @is_behind

  // After a failed save, the slot holds on to what it couldn't write, and hears no other tab.
  if @slot.has_failed { load() } else { @slot.read_again() }
  @is_behind = false
}

fn take_up(latest: Saved) {
  @night = latest.night
  @started = latest.started
  @watch = latest.watch
  @tonight = latest.evening()
  clock.pause()
}

pub fn start_night(number: Int) {
  take_up(Saved { night: number, started: Clock.now().ms() })
  save()
}

pub fn pass_minute() {
  claim Evening.decide never called

  if not is_up_to_date() { return }
  @tonight.tick()
  save()
}

pub type Skip = dropped | stopped | stopped_at_report(watched: Size)

pub fn skip_ahead() -> Skip {
  if not is_up_to_date() { return :dropped }
  has_reported = @tonight.skip_ahead(@watched)
  save()
  if has_reported and @watched is some(id) { :stopped_at_report(id) } else { :stopped }
}

// Returns false if the decision was refused, or dropped.
pub fn record(contest: Contest, decision: Decision) -> Bool {
  claim Evening.decide.calls.size <= 1
  claim before Evening.decide(_, about, made) { about == contest and made == decision }

  if not is_up_to_date() or not @tonight.decide(contest, decision) { return false }
  save()
  true
}

// Watches the race in place of any other, or stops watching it.
pub fn toggle_watch(id: Size) {
  if not is_up_to_date() { return }

  // A press is later than the one that it replaces, even if the device's clock has been put back.
  pressed = max(Clock.now().ms(), (@watch?.pressed else 0) + 1)
  @watch = Watch { race: if @watched == id { none } else { id }, pressed }
  save()
}
