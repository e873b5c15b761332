// The question about the open race or the Assembly, and the buttons that answer it.
import ../desk
import ../rules/assembly { Assembly }
import ../rules/control { leader_of }
import ../rules/race { Decision, Race }
import ./advice { advice_on, advice_on_assembly }
import ./commands { key_for, referral_key }
import ./words { label_of, party_class, referral_label }

pub view Prompt(races: [Race], assembly: Assembly) {
  live advice = match desk.opened {
    :race(id) => advice_on(races[id])
    :assembly => advice_on_assembly(assembly, races, desk.watched)
  }

  live urged = if desk.opened is :race(id) { races[id].urged() } else { assembly.urged(races) }
  live leader = if desk.opened is :race(id) { races[id].count.leader() } else { leader_of(races) }
  live set_aside = match desk.opened {
    :race(id) => reports_set_aside(races[id])
    :assembly => races.sum(reports_set_aside)
  }

  <section class="prompt tone-{desk.reason?.name else "open"}">
    <div>
      <h3>{@advice.headline}</h3>
      <p>{@advice.detail}</p>
      if @urged == Decision.stand_by { <p>"The figures still favor your call."</p> }
      if @advice.doubt is some(doubt) { <p class="doubt tone-suspicious">{doubt}</p> }
      if desk.opened is :race(id) {
        if races[id].is_waiting { <p class="caveat">"You're waiting for its next report."</p> }
      } else if assembly.waiting_on is not none {
        <p class="caveat">"You're waiting for its outlook to change."</p>
      }
      if @set_aside > 0 {
        <p class="caveat">
          "These figures leave out {@set_aside.with_noun("report", "reports")} that you set aside."
        </p>
      }
    </div>
    <div
      id="choices"
      class="choices {party_class(@leader)}"
      class.settling={desk.is_settling}
      tabindex="-1"
    >
      if desk.referral is some(id) {
        <button class="urged" aria-keyshortcuts={referral_key} on.click={desk.open(:race(id))}>
          {referral_label(races[id])}
        </button>
      }
      for place, decision in desk.choices key place {
        <DecisionButton decision={decision} is_urged={@urged == decision}/>
      }
    </div>
  </section>
}

fn reports_set_aside(race: Race) -> Int { race.count.batches.count(batch => batch.is_set_aside()) }

// This may make a decision (see app.stet), so keep that to its click.
//
// Space and Enter press whatever has the focus. So the pointer never gives it to this button, and
// the button is replaced after each decision, or when it would decide something else. Either way
// the focus goes to the element round it, where Space scrolls and Tab carries on. Moving it before
// the pointer is up could scroll the button away.
pub view DecisionButton(decision: Decision, is_urged: Bool) {
  <button
    key={(desk.tonight.moves.size, desk.opened, decision)}
    class.call={decision is :call(_)}
    class.urged={is_urged}
    aria-keyshortcuts={key_for(decision)}
    on.mousedown.prevent={}
    on.mouseup={Window.focus("choices")}
    on.click={desk.decide(decision)}
  >
    {label_of(decision, desk.opened, desk.tonight.races)}
  </button>
}
