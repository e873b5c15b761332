import icons { Icon }
import widgets/toasts
import ../desk
import ../rules/control { control_of }
import ../rules/queue { Entry }
import ../rules/race { Race, Reason }
import ./words { control_line, lead_line, name_of, need_line, party_class, seats_line }

pub view QueuePanel() {
  // The list may have been scrolled far from where the watched race's card goes.
  task show_watched_card {
    run while desk.watched is not none
    restart on desk.watched

    Window.scroll("cards", 0, 0)
  }

  <section class="panel queue" aria-label="Queue">
    <h2 class="eyebrow">"Needs you · {desk.pressing.size}"</h2>
    <ol id="cards">
      for entry in desk.entries {
        <li><QueueCard entry={entry} races={desk.tonight.races}/></li>
      }
    </ol>
    if desk.pressing.is_empty() {
      <p class="quiet">
        "The queue is clear."
        if not desk.tonight.is_over() { " Let the clock run, or skip ahead to the next decision." }
      </p>
    }
  </section>
}

view QueueCard(entry: Entry, races: [Race]) {
  live is_wrong = desk.tonight.has_wrong_call(entry.contest)
  live call = match entry.contest {
    :race(id) => "Your call in {races[id].seat.name}"
    :assembly => "Your call for the Assembly"
  }

  live leader = match entry.contest {
    :race(id) => races[id].count.leader()
    :assembly => control_of(races).party()
  }

  task warn_of_weakened_call {
    run while entry.reason == Reason.weakened

    if not @is_wrong { toasts.show("{@call} has weakened.", kind: :warning) }
  }

  task warn_of_wrong_call {
    run while @is_wrong

    toasts.show("{@call} is wrong.", kind: :error)
  }

  <button
    class="plain entry tone-{entry.reason?.name else "open"} {party_class(@leader)}"
    aria-current={desk.opened == entry.contest}
    on.click={desk.open(entry.contest)}
  >
    if entry.is_watched {
      <span class="watching"><Icon name={icons.pin}/>"Watching"</span>
    }
    if entry.reason is some(reason) {
      <span class="reason">
        if @is_wrong { "Call wrong" } else { {reason.label} }
      </span>
    }
    <strong>{name_of(entry.contest, races)}</strong>
    if entry.contest is :race(id) {
      <span class="lead">{lead_line(races[id])}</span>
      <small>"{races[id].count.most_out().with_commas()} could remain"</small>
      if need_line(races[id]) is some(need) { <span class="rival">{need}</span> }
      if id == desk.decider { <span class="deciding">"Deciding seat"</span> }
    } else {
      <span class="lead">{control_line(control_of(races))}</span>
      if (desk.tonight.assembly.called_for() else @leader) is some(party) {
        <span>{seats_line(races, party)}</span>
      }
    }
  </button>
}
