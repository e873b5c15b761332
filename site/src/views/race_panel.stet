// The open race.
import icons { Icon }
import ../desk
import ../rules/race { Race }
import ../rules/votes { Party }
import ./lead_chart { LeadChart }
import ./need_gauge { NeedGauge }
import ./prompt { Prompt }
import ./returns_table { ReturnsTable }
import ./words { party_class, percent }

pub view RacePanel(race: Race) {
  live outlook = race.count.outlook()

  <article class="panel race" id="race" tabindex="-1" aria-label="Open race">
    <header>
      <h2 aria-live="polite">{race.seat.name}</h2>
      <span class="outlook tone-{@outlook.name}">
        if @outlook == :certain { <Icon name={icons.lock}/> }
        {@outlook.label}
      </span>
    </header>
    <Prompt race={race}/>
    <div class="candidates">
      for party in Party.all { <Candidate race={race} party={party}/> }
    </div>
    <div class="evidence">
      <NeedGauge race={race}/>
      <LeadChart race={race} trail={desk.tonight.trails[desk.open_race]} now={desk.tonight.minute}/>
    </div>
    <ReturnsTable batches={race.count.batches}/>
  </article>
}

view Candidate(race: Race, party: Party) {
  live votes = race.count.votes()
  live share = @votes.share(party) else 0

  <div class="candidate {party_class(party)}">
    <span class="name">
      <strong>{race.candidate(party)}</strong>
      <small>{party.label}</small>
      if race.called_for() == party {
        <span class="tick"><Icon name={icons.check}/>"Called"</span>
      }
    </span>
    <span class="votes">{@votes.won_by(party).with_commas()}</span>
    <span class="share">{percent(@share)}</span>
    <div class="bar"><div style.width="{F64(@share) / 10.0}%"></div></div>
  </div>
}
