// The guard against a press that was meant for what was on the screen a moment ago.
import ../rules/batch { Report }
import ../rules/queue { Choice, Contest }
import ../rules/race { Decision, Race }

const time_to_notice = 500ms

// The report that the open race shows for a batch, and when it appeared.
data Sighting { report: Report?, since: MonotonicTime }

// This goes by what's shown, so it's the same for the clock, a skip and another tab's save.
pub helper haste_guard(opened: Contest, choices: [Choice], races: [Race]) {
  // What's open or its choices have only just changed, which holds up every decision.
  pub var is_settling = false

  // A new report holds up just the rulings on its own batch.
  var sightings = Map<Size, Sighting>()

  live reports: List<Report?> = if opened is :race(id) {
    races[id].count.batches.map(batch => batch.report)
  } else {
    []
  }

  task settle {
    restart on opened, choices

    @is_settling = true
    await sleep(time_to_notice)
    @is_settling = false
  }

  task sight_reports {
    restart on @reports

    for batch, report in @reports {
      if @sightings.get(batch) is some(seen) and seen.report == report { continue }
      @sightings[batch] = Sighting { report, since: Clock.monotonic() }
    }
  }

  pub fn is_hasty(decision: Decision) -> Bool {
    if @is_settling { return true }
    :rule(batch, _) = decision else return false
    @sightings.get(batch) is some(seen) and Clock.monotonic() - seen.since < time_to_notice
  }
}
