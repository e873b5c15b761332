import icons { Icon }
import widgets/toasts
import ../desk
import ../desk/session
import ../rules/control { control_of }
import ../rules/queue { Entry }
import ../rules/race { Race, Reason }
import ../rules/votes { Party }
import ./words { call_name, control_line, lead_line, name_of, need_line, party_class, seats_line }

pub view QueuePanel() {
  // The list may have been scrolled far from where the watched race's card goes.
  task show_watched_card {
    run while session.watched is not none
    restart on session.watched

    Window.scroll("cards", 0, 0)
  }

  <section class="panel queue" aria-label="Queue">
    <h2 class="eyebrow">"Needs you · {desk.pressing.size}"</h2>
    <ol id="cards">
      for entry in desk.entries {
        <li><QueueCard entry={entry} races={session.tonight.races}/></li>
      }
    </ol>
    if desk.pressing.is_empty() {
      <p class="quiet">
        "The queue is clear."
        if not session.tonight.is_over() {
          " Let the clock run, or skip ahead to the next decision."
        }
      </p>
    }
  </section>
}

view QueueCard(entry: Entry, races: [Race]) {
  live is_wrong = session.tonight.has_wrong_call(entry.contest)
  live call = call_name(entry.contest, races)
  live party = session.tonight.front_runner_in(entry.contest)

  task warn_of_weakened_call {
    run while entry.reason == Reason.weakened

    if not @is_wrong { toasts.show("{@call} has weakened.", kind: :warning) }
  }

  task warn_of_wrong_call {
    run while @is_wrong

    toasts.show("{@call} is wrong.", kind: :error)
  }

  <button
    class="plain entry tone-{entry.reason?.name else "open"} {party_class(@party)}"
    aria-current={desk.opened == entry.contest}
    on.click={desk.open(entry.contest)}
  >
    if entry.is_watched {
      <span class="watching"><Icon name={icons.pin}/>"Watching"</span>
    }
    if entry.reason is some(reason) {
      <span class="reason">
        if @is_wrong { "Call wrong" } else { {reason.label} }
      </span>
    }
    <strong>{name_of(entry.contest, races)}</strong>
    match entry.contest {
      :race(id) => <RaceFigures race={races[id]} is_deciding={id == desk.decider}/>
      :assembly => <AssemblyFigures
        races={races}
        party={session.tonight.assembly.called_for() else @party}
      />
    }
  </button>
}

view RaceFigures(race: Race, is_deciding: Bool) {
  <span class="lead">{lead_line(race)}</span>
  <small>"{race.count.most_out().with_commas()} could remain"</small>
  if need_line(race) is some(need) { <span class="rival">{need}</span> }
  if is_deciding { <span class="deciding">"Deciding seat"</span> }
}

view AssemblyFigures(races: [Race], party: Party?) {
  <span class="lead">{control_line(control_of(races))}</span>
  if party is some(shown) { <span>{seats_line(races, shown)}</span> }
}
