// The morning after: how the editor did.
import fields
import extra/data_table
import ../desk/session
import ../night/review { Outcome, Review, review_of, wrong_call_penalty }
import ../night/saved { shift_start }
import ../rules/assembly { AssemblyCall }
import ../rules/call { Minute }
import ../rules/race { Race }
import ./words { clock_time, party_class, points }

// The fields that the table sorts by.
data ResultRow {
  id: Size,
  seat: Text,
  margin: Int,
  called_at: Minute?,
  certain_at: Minute?,
  minutes_ahead: Int,
}

ResultRow is fields.Fields

fn result_rows(races: [Race], outcomes: [Outcome]) -> List<ResultRow> {
  List.filled_by(races.size, id => ResultRow {
    id,
    seat: races[id].seat.name,
    margin: outcomes[id].margin,
    called_at: races[id].call?.minute,
    certain_at: outcomes[id].certain_at,
    minutes_ahead: outcomes[id].minutes_ahead,
  })
}

fn title_of(graded: Review) -> Str {
  wrong_calls = graded.wrong_calls() + graded.assembly.wrong_calls
  if wrong_calls > 1 { return "A night of apologies" }
  if wrong_calls == 1 { return "One call you'd like back" }
  if graded.right_calls() < graded.outcomes.size or graded.assembly.verdict != :right {
    return "The viewers are still waiting"
  }

  if graded.minutes_ahead() < 30 * graded.outcomes.size {
    "Never wrong, seldom first"
  } else {
    "First, and right"
  }
}

pub view ReviewPanel() {
  live graded = review_of(session.tonight, session.script)

  <main class="panel review">
    <header>
      <p class="eyebrow">
        "Night {session.night} · Harbor won {@graded.seats_won(:harbor)}, Upland {@graded.seats_won(:upland)}"
      </p>
      <h2>{title_of(@graded)}</h2>
    </header>
    <dl class="stats">
      <div>
        <dt>"Right in the end"</dt><dd>"{@graded.right_calls()} of {@graded.outcomes.size}"</dd>
      </div>
      <div>
        <dt>"Minutes ahead of certainty"</dt><dd>{@graded.minutes_ahead().with_commas()}</dd>
      </div>
      <div>
        <dt>"Wrong calls, at {points(-wrong_call_penalty)} each"</dt>
        <dd>"{@graded.wrong_calls()}"</dd>
      </div>
      <div><dt>"Score"</dt><dd>{points(@graded.score())}</dd></div>
    </dl>
    <AssemblyResult graded={@graded} call={session.tonight.assembly.call}/>
    <Results races={session.tonight.races} outcomes={@graded.outcomes}/>
  </main>
}

view AssemblyResult(graded: Review, call: AssemblyCall?) {
  live outcome = graded.assembly

  <dl class="assembly">
    <div>
      <dt>"The Assembly"</dt>
      <dd class="winner {party_class(@outcome.winner)}">
        if @outcome.winner is some(party) {
          "{party.label} won by {@outcome.margin.with_noun("seat", "seats")}"
        } else {
          "Nobody won"
        }
      </dd>
    </div>
    <div>
      <dt>"You called"</dt>
      <dd>
        if call is some(made) { "{made.party.label}, {clock_time(made.minute)}" } else { "—" }
      </dd>
    </div>
    <div><dt>"Certain at"</dt><dd>"{@outcome.certain_at.map(clock_time) else "Never"}"</dd></div>
    <div>
      <dt>"Verdict"</dt><dd class.danger={@outcome.wrong_calls > 0}>{verdict_text(@outcome)}</dd>
    </div>
    <div><dt>"Points"</dt><dd>{points(graded.assembly_points())}</dd></div>
  </dl>
}

view Results(races: [Race], outcomes: [Outcome]) {
  live columns = [
    data_table.column("seat", "Seat"),
    data_table.column("margin", "Won by"),
    data_table.column("called_at", "You called"),
    data_table.column("certain_at", "Certain at"),
    data_table.column(
      "timeline",
      "From your call to certainty",
      cell_class: "wide-only",
      has_data: false,
    ),
    data_table.column("minutes_ahead", "Verdict"),
  ]
  live table = data_table.table(
    result_rows(races, outcomes),
    row => row.seat,
    @columns,
    default_sort: "certain_at",
  )

  <data_table.Table table={@table} label="Results" class="results">
    view cell(row, field) {
      (race, outcome) = (races[row.id], outcomes[row.id])
      match field {
        "seat" => <strong>{row.seat}</strong>
        "margin" => <Winner race={race} outcome={outcome}/>
        "called_at" => "{row.called_at.map(clock_time) else "—"}"
        "certain_at" => "{row.certain_at.map(clock_time) else "Never"}"
        "timeline" => <Timeline race={race} outcome={outcome}/>
        else => <span class.danger={outcome.wrong_calls > 0}>{verdict_text(outcome)}</span>
      }
    }
  </data_table.Table>
}

view Winner(race: Race, outcome: Outcome) {
  <span class="winner {party_class(outcome.winner)}">
    if outcome.winner is some(party) {
      "{race.candidate(party)} +{outcome.margin.with_commas()}"
    } else {
      "A tie"
    }
  </span>
}

view Timeline(race: Race, outcome: Outcome) {
  live end = outcome.certain_at else session.tonight.minute

  <div class="timeline {party_class(outcome.winner)}" aria-hidden="true">
    if race.call is some(made) and made.minute < @end {
      <div
        class="span"
        class.wrong={outcome.verdict == :wrong}
        style.left="{shift_percent(made.minute)}%"
        style.right="{100 - shift_percent(@end)}%"
      ></div>
    }
    <div class="moment" style.left="{shift_percent(@end)}%"></div>
  </div>
}

// Returns how far through the editor's shift a minute is. A race can be certain before it starts.
fn shift_percent(minute: Minute) -> Int {
  100 * max(0, minute - shift_start) / (session.tonight.minute - shift_start)
}

fn verdict_text(outcome: Outcome) -> Text {
  retraction = if outcome.wrong_calls > 0 { ", after a wrong call" } else { "" }
  match outcome.verdict {
    :wrong => "Wrong"
    :uncalled => "Uncalled{retraction}"
    :right if outcome.minutes_ahead == 0 => "Right{retraction}"
    :right => "Right, {outcome.minutes_ahead} min early{retraction}"
  }
}
