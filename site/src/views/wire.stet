// The latest reports, as they come in.
import ../desk/session
import ../night/script { Dispatch }
import ./words { batch_name, clock_time, party_class }

const lines_shown = 7

pub view Wire() {
  live arrived: List<Dispatch> = session.tonight.arrived()
  live latest = @arrived[max(0, @arrived.size - lines_shown)..].reversed()

  <section class="panel wire" aria-label="The wire">
    <h2 class="eyebrow">"The wire"</h2>
    <ol>
      for dispatch in @latest key "{dispatch.race} {dispatch.batch} {dispatch.report.revision}" {
        <WireLine dispatch={dispatch}/>
      }
    </ol>
  </section>
}

view WireLine(dispatch: Dispatch) {
  live race = session.tonight.races[dispatch.race]
  live votes = dispatch.report.votes

  <li>
    <strong>
      {@race.seat.name}
      if dispatch.report.stage != :complete { " " <em>{dispatch.report.stage.label}</em> }
    </strong>
    <span class={party_class(@votes.leader())}>
      if @votes.leader() is some(party) {
        "{party.label} +{@votes.lead(party).with_commas()}"
      } else {
        "Level"
      }
    </span>
    <small>{batch_name(@race.count.batches[dispatch.batch])}</small>
    <time>{clock_time(dispatch.minute)}</time>
  </li>
}
