// What a new editor needs to know.
import widgets/dialog
import widgets/shortcuts
import ../desk/clock
import ../desk/session
import ../night/review { assembly_weight, wrong_call_penalty }
import ../rules/count { large_need }
import ./commands

pub view Briefing() {
  <section class="panel briefing" class.under-way={not session.tonight.moves.is_empty()}>
    <h2 class="eyebrow">"You're the editor"</h2>
    <p>
      "A race joins the queue when its count might be decisive. "
      "Call it as early as you dare, but don't be wrong."
    </p>
    <Help/>
  </section>
}

view Help() {
  var is_open = false

  <button
    class="link"
    on.click={
      clock.pause()
      @is_open = true
    }
  >
    "How it works"
  </button>
  if @is_open {
    <dialog.Dialog aria-label="How it works" on.close={@is_open = false}>
      // With the focus on its button, the help would open scrolled to its end.
      <h2 tabindex="-1" autofocus>"How it works"</h2>
      <Glossary/>
      <p>
        "A right call earns a point for each minute before the race is certain. "
        "A wrong one costs {wrong_call_penalty}, even if you retract it."
      </p>
      <p>
        "A race's “Certain at”, and the best that a call weakens from, go by how it stands "
        "once all of a minute's reports are in."
      </p>
      <AdviceHelp/>
      <AssemblyHelp/>
      <WatchHelp/>
      <PressHelp/>
      <shortcuts.Sheet commands={commands.always}/>
      <footer><button class="primary" on.click={@is_open = false}>"Got it"</button></footer>
    </dialog.Dialog>
  }
}

view AdviceHelp() {
  <h3>"What the desk urges"</h3>
  <p>
    "The lit button is the desk's advice, which you needn't take. "
    "It urges Call only at Likely or Certain. At Shaky it urges Wait, if there's anything to wait for."
  </p>
  <p>
    "When a call weakens, any suspicious report is asked about first. "
    "Then it urges Stand by it if the call is still Likely or Certain by the figures alone, and otherwise Retract."
  </p>
}

view AssemblyHelp() {
  <h3>"The Assembly"</h3>
  <p>
    "The headline opens the Assembly, which is a call of its own. Calling seats never calls it. "
    "It's Certain when eight races are certain for one party, Likely when eight are at least likely, "
    "and Shaky when eight are at least shaky. A tie can leave No majority. "
    "Its races go from Harbor's safest to Upland's, and the eighth is the deciding seat."
  </p>
  <p>
    "You can call it for a party that leads in eight races. Wait holds it until its outlook changes. "
    "The call weakens if that party slips a step from its best, and is wrong once it can't reach eight. "
    "It earns {assembly_weight} points for each minute before it's certain, "
    "and a wrong one costs {assembly_weight * wrong_call_penalty}."
  </p>
}

view WatchHelp() {
  <h3>"Watching a race"</h3>
  <p>
    "Watch pins the open race at the top of the queue, behind only weakened calls. "
    "You can watch one race at a time, called or not, but not the Assembly. "
    "Skip ahead also stops at each of its reports, and opens it unless a call has weakened."
  </p>
  <p>
    "It counts in “Needs you” only if it has another reason to be there. "
    "Watching changes no count, call or score, and New night clears it."
  </p>
}

view PressHelp() {
  <h3>"Keys and presses"</h3>
  <p>
    "Each decision's key is on its button. Space or Enter presses a decision's button, or one in the returns, "
    "only if you've moved to it by keyboard since your last decision."
  </p>
  <p>
    "For half a second after what's open or its choices change, decisions are ignored. "
    "So is a ruling on a report that came less than half a second ago."
  </p>
}

view Glossary() {
  <dl class="glossary">
    <dt class="tone-certain">"Certain"</dt>
    <dd>
      "The lead exceeds the most ballots that could remain, and no suspicious report could undo it."
    </dd>
    <dt class="tone-likely">"Likely"</dt>
    <dd>
      "The other side needs at least {large_need / 10}% of what's out, and is expected to fall well short."
    </dd>
    <dt class="tone-shaky">"Shaky lead"</dt>
    <dd>
      "The lead is large, but what's out threatens it, or a report is in doubt. Mail comes in last, and leans Harbor."
    </dd>
    <dt class="tone-suspicious">"Suspicious"</dt>
    <dd>
      "A report has too many votes, or an odd swing. Its clerk will confirm or correct it, and that replaces it."
    </dd>
    <dt class="tone-weakened">"Weakened"</dt>
    <dd>
      "One of your calls has lost ground. It comes back first, and stays in the tally until you retract it."
    </dd>
    <dt class="tone-weakened">"Wrong"</dt>
    <dd>
      "The candidate that you called can no longer win. All that's left is to retract the call."
    </dd>
  </dl>
}
