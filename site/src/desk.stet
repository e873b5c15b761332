// What the editor has open, and what opens after each thing that they do. The night itself is in
// desk/session.stet.
import ./desk/haste { haste_guard }
import ./desk/session
import ./night/evening { Evening }
import ./rules/batch { Ruling }
import ./rules/control { deciding_seat }
import ./rules/queue { Contest, queue_of }
import ./rules/race { Decision, Reason }

pub var opened = Contest.race(0)
pub var is_reviewing = false

// The editor picked what's open, so the queue shouldn't replace it.
var is_browsing = false

pub live entries = queue_of(session.tonight.races, session.tonight.assembly, session.watched)

// These leave out a race that's in the queue only because it's watched.
pub live pressing = @entries.filter(entry => entry.reason is not none)

live is_any_call_weakened = @entries.any(entry => entry.reason == Reason.weakened)
pub live decider = deciding_seat(session.tonight.races)
pub live reason = session.tonight.reason_for(@opened)
pub live choices = session.tonight.choices_for(@opened, session.watched)

live guard = haste_guard(@opened, @choices, session.tonight.races)
pub live is_settling = @guard.is_settling

pub fn open(contest: Contest) {
  @opened = contest
  @is_reviewing = false
  @is_browsing = true
}

pub fn open_next() {
  @is_browsing = false
  if @pressing.first() is some(entry) { @opened = entry.contest }
}

// Opens the queue's next entry, and goes round at the end.
pub fn step_down_queue() {
  if @entries.is_empty() { return }
  place = @entries.find_where(entry => entry.contest == @opened) else -1
  open(@entries[(place + 1) % @entries.size].contest)
}

task open_first_race { open_next() }

// What needs the editor takes the place of what doesn't.
task follow_queue {
  run while not @is_browsing and @reason is none and not @pressing.is_empty()

  open_next()
}

pub fn start_night(number: Int) {
  session.start_night(number)
  open_next()
}

// A report in the watched race opens it, unless a weakened call has to come first.
pub fn skip_ahead() {
  match session.skip_ahead() {
    :dropped => {}
    :stopped_at_report(id) if not @is_any_call_weakened => {
      @opened = :race(id)

      // If it has no reason, the queue would replace it at once unless it counts as picked.
      @is_browsing = @reason is none
    }
    else => open_next()
  }
}

// Returns false if the decision came too soon to have been meant, or wasn't taken.
fn record(decision: Decision) -> Bool {
  claim Evening.decide.calls.size <= 1
  claim before Evening.decide(_, contest, made) { contest == old @opened and made == decision }

  not @guard.is_hasty(decision) and session.record(@opened, decision)
}

// Decides what's open, and goes on to what's next unless there's more to ask about it.
pub fn decide(decision: Decision) {
  claim Evening.decide.calls.size <= 1
  claim before Evening.decide(_, contest, made) { contest == old @opened and made == decision }

  was_weakened = @reason == Reason.weakened
  if not record(decision) { return }

  // A weakened call keeps its turn through the rulings on its reports. Any other question gives way
  // to the first weakened call.
  keeps_its_turn = was_weakened and @reason == Reason.weakened
  has_another_question = @reason is not none
  stays_open = keeps_its_turn or (has_another_question and not @is_any_call_weakened)
  if not stays_open { open_next() }
}

// Rules on any report in the open race, which stays open so that the editor sees the effect.
pub fn rule_on(batch: Size, ruling: Ruling) {
  claim Evening.decide.calls.size <= 1
  claim before Evening.decide(_, contest, made) {
    contest == old @opened and made == :rule(batch, ruling)
  }

  if record(:rule(batch, ruling)) { @is_browsing = true }
}

pub fn toggle_watch() {
  claim Evening.decide never called and Evening.tick never called and session.take_up never called
  claim open never called and open_next never called

  if @opened is :race(id) { session.toggle_watch(id) }
}

pub fn toggle_review() { @is_reviewing = not @is_reviewing }

// The pause lets the editor see their last call land in the tally.
task review_when_done {
  run while session.tonight.is_over() and @pressing.is_empty()

  await sleep(2s)
  @is_reviewing = true
}

// A new night, whether it's started here or in another tab, has nothing to review yet.
task leave_review {
  run while @is_reviewing and not session.tonight.is_over()

  @is_reviewing = false
}
