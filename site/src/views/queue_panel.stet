import widgets/toasts
import ../desk
import ../rules/queue { Entry }
import ../rules/race { Race }
import ./words { lead_line, need_line, party_class }

pub view QueuePanel() {
  <section class="panel queue" aria-label="Queue">
    <h2 class="eyebrow">"Needs you · {desk.entries.size}"</h2>
    if desk.entries.is_empty() {
      <p class="quiet">
        "The queue is clear."
        if not desk.tonight.is_over() { " Let the clock run, or skip ahead to the next decision." }
      </p>
    }
    <ol>
      for entry in desk.entries {
        <li><QueueCard entry={entry} race={desk.tonight.races[entry.race]}/></li>
      }
    </ol>
  </section>
}

view QueueCard(entry: Entry, race: Race) {
  live is_wrong = race.has_beaten_call()

  task warn_of_weakened_call {
    run while entry.reason == :weakened

    if not @is_wrong {
      toasts.show("Your call in {race.seat.name} has weakened.", kind: :warning)
    }
  }

  task warn_of_wrong_call {
    run while @is_wrong

    toasts.show("Your call in {race.seat.name} is wrong.", kind: :error)
  }

  <button
    class="plain entry tone-{entry.reason.name} {party_class(race.count.leader())}"
    aria-current={desk.open_race == entry.race}
    on.click={desk.open(:race(entry.race))}
  >
    <span class="reason">
      if @is_wrong { "Call wrong" } else { {entry.reason.label} }
    </span>
    <strong>{race.seat.name}</strong>
    <span class="lead">{lead_line(race)}</span>
    <small>"{race.count.most_out().with_commas()} could remain"</small>
    if need_line(race) is some(need) { <span class="rival">{need}</span> }
    if entry.race == desk.decider { <span class="deciding">"Deciding seat"</span> }
  </button>
}
