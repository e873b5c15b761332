// The question about the open race, and the buttons that answer it.
import ../desk
import ../rules/race { Decision, Race }
import ./advice { advice_on }
import ./commands { key_for }
import ./words { label_of, party_class }

pub view Prompt(race: Race) {
  live advice = advice_on(race)
  live set_aside = race.count.batches.count(batch => batch.is_set_aside())

  <section class="prompt tone-{race.reason()?.name else "open"}">
    <div>
      <h3>{@advice.headline}</h3>
      <p>{@advice.detail}</p>
      if @advice.doubt is some(doubt) { <p class="doubt tone-suspicious">{doubt}</p> }
      if race.is_waiting { <p class="caveat">"You're waiting for its next report."</p> }
      if @set_aside > 0 {
        <p class="caveat">
          "These figures leave out {@set_aside.with_noun("report", "reports")} that you set aside."
        </p>
      }
    </div>
    <div class="choices {party_class(race.count.leader())}" class.settling={desk.is_settling}>
      for place, decision in desk.choices key place {
        <DecisionButton race={race} decision={decision} is_first={place == 0}/>
      }
    </div>
  </section>
}

// This may decide a race (see app.stet), so keep it to the one handler.
pub view DecisionButton(race: Race, decision: Decision, is_first: Bool) {
  <button
    class.call={decision is :call(_)}
    class.urged={is_first and race.reason() is not none}
    aria-keyshortcuts={key_for(decision)}
    on.click={desk.decide(decision)}
  >
    {label_of(decision, race)}
  </button>
}
