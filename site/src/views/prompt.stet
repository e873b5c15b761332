// The question about the open race or the Assembly, and the buttons that answer it.
import ../desk
import ../desk/session
import ../rules/queue { Choice }
import ../rules/race { Decision }
import ./advice { advice_on }
import ./commands { key_for }
import ./words { label_of, party_class }

pub view Prompt() {
  live urged = session.tonight.urged_for(desk.opened, session.watched)
  live advice = advice_on(session.tonight, desk.opened, @urged)
  live leader = session.tonight.leader_in(desk.opened)

  <section class="prompt tone-{desk.reason?.name else "open"}">
    <div>
      <h3>{@advice.headline}</h3>
      <p>{@advice.detail}</p>
      if @advice.reassurance is some(reassurance) { <p>{reassurance}</p> }
      if @advice.doubt is some(doubt) { <p class="doubt tone-suspicious">{doubt}</p> }
      for caveat in @advice.caveats { <p class="caveat">{caveat}</p> }
    </div>
    <div
      id="choices"
      class="choices {party_class(@leader)}"
      class.settling={desk.is_settling}
      tabindex="-1"
    >
      for place, choice in desk.choices key decisions_among(desk.choices[..place + 1]) {
        <ChoiceButton choice={choice} is_urged={@urged == choice}/>
      }
    </div>
  </section>
}

// A button keeps the focus while it keeps its place among the decisions, so a referral that appears
// before it doesn't take that away.
fn decisions_among(choices: [Choice]) -> Int { choices.count(choice => choice is :decide(_)) }

view ChoiceButton(choice: Choice, is_urged: Bool) {
  live label = label_of(choice, desk.opened, session.tonight.races)

  match choice {
    :decide(decision) => <DecisionButton decision={decision} label={@label} is_urged={is_urged}/>
    :refer_to(race) => <button
      class.urged={is_urged}
      aria-keyshortcuts={key_for(choice)}
      on.click={desk.open(:race(race))}
    >
      {@label}
    </button>
  }
}

// This may make a decision (see app.stet), so keep that to its click.
//
// Space and Enter press whatever has the focus. So the pointer never gives it to this button, and
// the button is replaced after each decision, or when it would decide something else. Either way
// the focus goes to the element round it, where Space scrolls and Tab carries on. Moving it before
// the pointer is up could scroll the button away.
pub view DecisionButton(decision: Decision, label: Str, is_urged: Bool) {
  <button
    key={(session.tonight.moves.size, desk.opened, decision)}
    class.call={decision is :call(_)}
    class.urged={is_urged}
    aria-keyshortcuts={key_for(:decide(decision))}
    on.mousedown.prevent={}
    on.mouseup={Window.focus("choices")}
    on.click={desk.decide(decision)}
  >
    {label}
  </button>
}
