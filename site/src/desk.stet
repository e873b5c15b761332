// The page's state: the night, its clock, what is open and what is watched.
import json
import storage
import ./night/evening { Evening }
import ./night/saved { Saved, SavedMove, Watch }
import ./night/script { script_for }
import ./rules/batch { Ruling }
import ./rules/control { deciding_seat }
import ./rules/queue { Contest, queue_of }
import ./rules/race { Decision, Reason }
import ./desk/haste { haste_guard }

const save_key = "night"

// `minute` is how long one of the night's minutes lasts.
pub table Pace | label: Str | minute: Duration {
  steady       | "1×"       | 2s
  brisk        | "2×"       | 1s
  frantic      | "5×"       | 400ms
}

live slot = storage.slot(save_key, Saved {}, on.outside_change: load())

pub var night = @slot.value.night
var started = @slot.value.started
var watch = @slot.value.watch
pub var tonight = saved_evening()
pub var pace = Pace.steady
pub var is_running = false
pub var is_reviewing = false
pub var opened = Contest.race(0)

// The editor picked what's open, so the queue shouldn't replace it.
var is_browsing = false

// Another tab has saved, and this one has yet to follow it.
var is_behind = false

pub live script = script_for(@night)
pub live watched = @watch?.race
pub live entries = queue_of(@tonight.races, @tonight.assembly, @watched)

// These leave out a race that's in the queue only because it's watched.
pub live pressing = @entries.filter(entry => entry.reason is not none)
pub live decider = deciding_seat(@tonight.races)
pub live reason = @tonight.reason_for(@opened)
pub live choices = @tonight.choices_for(@opened, @watched)

live guard = haste_guard(@opened, @choices, @tonight.races)
pub live is_settling = @guard.is_settling

// A reload would bring back the night just as it is.
tested claim @slot.value.night == @night and saved_evening() == @tonight
tested claim @slot.value.watch == @watch

fn saved_evening() -> Evening { @slot.value.evening() }

fn stored() -> Saved? { json.try_decode<Saved>(try Storage.get(:local, save_key)) }

fn progress() -> Saved {
  Saved {
    night: @night,
    minute: @tonight.minute,
    moves: @tonight.moves.map(move => SavedMove(move)),
    started: @started,
    watch: @watch,
  }
}

fn save() { @slot.set(progress()) }

// Another tab has moved on, so this one stops its clock and follows, and saves what that one
// missed.
fn load() {
  latest = stored().map(found => progress().joined(found)) else Saved {}
  take_up(latest)
  if latest != @slot.value { save() }
}

// Returns false if another tab has saved something that this one hasn't heard of. That may be a
// call, which saving would erase, so this tab then catches up in place of what it was about to do.
fn is_up_to_date() -> Bool {
  claim Storage.get(:local, save_key) called

  found = stored() else return true

  // A new night that couldn't be saved has yet to replace the one before it.
  if @slot.has_failed and found.started < @started { return true }
  @is_behind = @slot.value.joined(found) != @slot.value
  not @is_behind
}

task catch_up {
  run while @is_behind

  // After a failed save, the slot holds on to what it couldn't write, and hears no other tab.
  if @slot.has_failed { load() } else { @slot.read_again() }
  @is_behind = false
}

fn take_up(latest: Saved) {
  @night = latest.night
  @started = latest.started
  @watch = latest.watch
  @tonight = latest.evening()
  @is_running = false
  @is_reviewing = @is_reviewing and @tonight.is_over()
}

pub fn start_night(number: Int) {
  take_up(Saved { night: number, started: Clock.now().ms() })
  save()
  open_next()
}

task run_clock {
  run while @is_running and not @tonight.is_over()
  restart on @pace

  loop {
    await sleep(@pace.minute)
    pass_minute()
  }
}

fn pass_minute() {
  claim Evening.decide never called

  if not is_up_to_date() { return }
  @tonight.tick()
  save()
}

pub fn toggle_clock() { @is_running = not @is_running }

pub fn pause() { @is_running = false }

pub fn set_pace(chosen: Pace) { @pace = chosen }

pub fn skip_ahead() {
  if not is_up_to_date() { return }
  has_reported = @tonight.skip_ahead(@watched)
  save()
  open_next()

  // That has opened a weakened call, or else the watched race if it has a reason.
  if has_reported and @entries[0].reason is none { open(@entries[0].contest) }
}

pub fn open(contest: Contest) {
  @opened = contest
  @is_reviewing = false
  @is_browsing = true
}

pub fn open_next() {
  @is_browsing = false
  if @pressing.first() is some(entry) { @opened = entry.contest }
}

// Opens the queue's next entry, and goes round at the end.
pub fn step_down_queue() {
  if @entries.is_empty() { return }
  place = @entries.find_where(entry => entry.contest == @opened) else -1
  open(@entries[(place + 1) % @entries.size].contest)
}

task open_first_race { open_next() }

// What needs the editor takes the place of what doesn't.
task follow_queue {
  run while not @is_browsing and @reason is none and not @pressing.is_empty()

  open_next()
}

// Returns false if the decision was refused, came too soon to have been meant, or was about a night
// that another tab has since changed.
fn record(decision: Decision) -> Bool {
  claim Evening.decide.calls.size <= 1
  claim before Evening.decide(_, contest, made) { contest == old @opened and made == decision }

  if @guard.is_hasty(decision) or not is_up_to_date() { return false }
  if not @tonight.decide(@opened, decision) { return false }
  save()
  true
}

// Decides what's open. It stays open if it has another question, unless a call has weakened. A
// weakened call keeps its turn through the rulings on its reports.
pub fn decide(decision: Decision) {
  claim Evening.decide.calls.size <= 1
  claim before Evening.decide(_, contest, made) { contest == old @opened and made == decision }

  was_weakened = @reason == Reason.weakened
  if not record(decision) { return }
  if was_weakened and @reason == Reason.weakened { return }
  if @reason is none or @entries[0].reason == Reason.weakened { open_next() }
}

// Rules on any report in the open race, which stays open so that the editor sees the effect.
pub fn rule_on(batch: Size, ruling: Ruling) {
  claim Evening.decide.calls.size <= 1
  claim before Evening.decide(_, contest, made) {
    contest == old @opened and made == :rule(batch, ruling)
  }

  if record(:rule(batch, ruling)) { @is_browsing = true }
}

// Watches the open race in place of any other, or stops watching it.
pub fn toggle_watch() {
  claim Evening.decide never called and Evening.tick never called and take_up never called
  claim open never called and open_next never called

  :race(id) = @opened else return
  if not is_up_to_date() { return }

  // A press is later than the one that it replaces, even if the device's clock has been put back.
  pressed = max(Clock.now().ms(), (@watch?.pressed else 0) + 1)
  @watch = Watch { race: if @watched == id { none } else { id }, pressed }
  save()
}

pub fn toggle_review() { @is_reviewing = not @is_reviewing }

// The pause lets the editor see their last call land in the tally.
task review_when_done {
  run while @tonight.is_over() and @pressing.is_empty()

  await sleep(2s)
  @is_reviewing = true
}
