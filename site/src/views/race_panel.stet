// The open race, or the Assembly in its place.
import icons { Icon }
import ../desk
import ../desk/session
import ../rules/control { control_of }
import ../rules/race { Race }
import ../rules/votes { Party }
import ./assembly_panel { AssemblyDetails }
import ./commands { watch_key }
import ./lead_chart { LeadChart }
import ./need_gauge { NeedGauge }
import ./prompt { Prompt }
import ./returns_table { ReturnsTable }
import ./words { control_line, control_tone, name_of, party_class, percent }

// The heading and the prompt stay in place whatever is open, so that the focus does too.
pub view OpenPanel() {
  live races = session.tonight.races

  <article class="panel race" id="race" tabindex="-1" aria-label="Open race">
    <header>
      <h2 aria-live="polite">{name_of(desk.opened, @races)}</h2>
      if desk.opened is :race(id) {
        outlook = @races[id].count.outlook()
        <Badge tone={outlook.name} label={outlook.label}/>
        <WatchButton is_on={session.watched == id}/>
      } else {
        control = control_of(@races)
        <Badge tone={control_tone(control)} label={control_line(control)}/>
      }
    </header>
    <Prompt/>
    if desk.opened is :race(id) {
      <RaceDetails id={id} race={@races[id]}/>
    } else {
      <AssemblyDetails races={@races}/>
    }
  </article>
}

view Badge(tone: Literal, label: Str) {
  <span class="outlook tone-{tone}">
    if tone == "certain" { <Icon name={icons.lock}/> }
    {label}
  </span>
}

view WatchButton(is_on: Bool) {
  <button class="watch" aria-keyshortcuts={watch_key} on.click={desk.toggle_watch()}>
    if is_on {
      <Icon name={icons.pin_off}/>"Stop watching"
    } else {
      <Icon name={icons.pin}/>"Watch"
    }
  </button>
}

view RaceDetails(id: Size, race: Race) {
  <div class="candidates">
    for party in Party.all { <Candidate race={race} party={party}/> }
  </div>
  <div class="evidence">
    <NeedGauge race={race}/>
    <LeadChart race={race} trail={session.tonight.trails[id]} now={session.tonight.minute}/>
  </div>
  <ReturnsTable batches={race.count.batches}/>
}

view Candidate(race: Race, party: Party) {
  live votes = race.count.votes()
  live share = @votes.share(party) else 0

  <div class="candidate {party_class(party)}">
    <span class="name">
      <strong>{race.candidate(party)}</strong>
      <small>{party.label}</small>
      if race.called_for() == party {
        <span class="tick"><Icon name={icons.check}/>"Called"</span>
      }
    </span>
    <span class="votes">{@votes.won_by(party).with_commas()}</span>
    <span class="share">{percent(@share)}</span>
    <div class="bar"><div style.width="{F64(@share) / 10.0}%"></div></div>
  </div>
}
