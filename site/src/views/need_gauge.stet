// The share that the trailing candidate needs, beside the share that they can expect.
import ../rules/race { Race }
import ../rules/votes { Party, Share, ballots_to_catch_up }
import ./words { party_class, percent }

pub view NeedGauge(race: Race) {
  <section class="need {party_class(race.count.leader()?.rival())}">
    if race.count.leader() is some(leader) {
      <Need race={race} trailer={leader.rival()}/>
    } else {
      <h3 class="eyebrow">"Nobody trails"</h3>
      <p class="working">"{race.count.most_out().with_commas()} ballots could remain."</p>
    }
  </section>
}

view Need(race: Race, trailer: Party) {
  live out = race.count.most_out()
  live deficit = -race.count.lead(trailer)

  <h3 class="eyebrow">"{race.candidate(trailer)} needs"</h3>
  if race.count.needed_share(trailer) is some(needed)
      and ballots_to_catch_up(@deficit, @out) is some(ballots) {
    <p class="figure">{percent(needed)}</p>
    <p class="working">
      "That's {ballots.with_commas()} of the {@out.with_commas()} ballots that could remain, "
      "to close a gap of {@deficit.with_commas()}."
    </p>
    if race.count.expected_share(trailer) is some(expected) {
      <Gauge needed={needed} expected={expected}/>
    }
  } else {
    rests_on_doubt = race.count.rests_on_doubt()
    <p class="figure">
      if rests_on_doubt { "A correction" } else { "More than remain" }
    </p>
    <p class="working">
      "The gap is {@deficit.with_commas()}, and {@out.with_commas()} ballots could remain."
    </p>
    if rests_on_doubt {
      <p class="working">
        "But a clerk is checking a suspicious report, which could close the gap."
      </p>
    }
  }
}

view Gauge(needed: Share, expected: Share) {
  <div class="gauge" aria-hidden="true">
    <div class="expected" style.width="{F64(expected) / 10.0}%">"expected"</div>
    <div class="needed" style.left="{F64(needed) / 10.0}%"><span>"needed"</span></div>
  </div>
  <p class="expectation">
    "On past form and tonight's swing, they'd get about " <strong>{percent(expected)}</strong> "."
  </p>
}
