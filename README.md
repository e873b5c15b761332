# Call It or Wait

It's 10 PM on election night in made-up Aldermere, and you run a broadcaster's decision desk. Fifteen
races are being counted, and a party needs eight of them to win the Assembly. The queue brings you each
race whose lead is large against the ballots still out, and shows the share that the trailing candidate
would need. Your job is to call each race, and the Assembly, as early as you dare without being wrong.

## Running it

    stet run --watch    # serves it at http://127.0.0.1:8080, and needs Node 22.15 or later
    stet test           # a few of the tests need Chromium
    stet prove
    stet release        # writes the site to site/dist

The page is written in Stet, and has no server. Stet's pages are experimental, and this one has been
tried only in Chromium.

## Working a night

**Go live** runs the clock, and a night takes about six minutes at 1×. **Skip ahead** jumps to the next
thing that needs you. A card in the queue or a seat on the map opens its race, and the headline opens the
Assembly. The prompt then offers your choices, each with its key, and lights the one that the desk urges.
Calls build the seat tally. "How it works" lists the other keys.

Your first visit opens night 4. If you've been before, press **New night** and start number 4.

1. Dunmarsh is open, with a report of 4,509 votes from 3,021 ballots. Press **Set it aside**, and do the
   same for the odd report in Old Alder, which opens next.
2. The Ness opens, and is Likely. Jonah Bellamy needs 60.6% of what could remain, and is expected to get
   45.0%. Press **Call it for Dara Moreau**.
3. Press **Go live**, and when the night ends at 12:52 AM, press **See how you did**. The Ness wasn't
   certain until 11:40 PM, so you were 100 minutes early, and score 100.

## The rules

These always hold. A *batch* is one district's ballots of one type, and a *ruling* sets its report aside
or keeps it in. A *decision* is a call, a retraction, a wait, a Stand by or a ruling.

1. **A race is certain only when the lead exceeds the most ballots that could remain.** Those are the
   uncounted ballots that were issued for each unfinished batch, and all of a batch whose report is set
   aside. The lead must also survive every suspicious batch going wholly the other way, even one that
   you kept.
2. **A corrected report replaces the earlier one, and is never added to it.** Only a newer report is
   taken, and it's counted whatever you ruled on the one before.
3. **The Assembly is certain only when eight races are each certain for that party,** whatever you've
   called.
4. **Only you make or retract a call.** No report or ruling does, so even a wrong call stands until you
   retract it. Calling or retracting a seat never changes the Assembly's call, nor the other way round.
5. **A weakened call always comes first, and you can always retract it at once.**
6. **Call is never urged short of Likely.** At Shaky the desk urges Wait, or nothing if Wait isn't offered.
7. **Retract is never urged while a report awaits your ruling, unless the call is wrong.** For a race,
   that means its own suspicious reports, and for the Assembly, those of any race.
8. **Retract is never urged while the figures still favor your call.** For the Assembly, that means in eight
   races. If such a call has weakened and no report awaits a ruling, the desk urges Stand by it, and says
   "The figures still favor your call."
9. **Watching changes no count, outlook, call, wait or score.**
10. **The race that you watch has exactly one card,** until you stop watching it.

### A race's outlook

- The trailing candidate's **need** is the fewest ballots that draw level, as a share of what could
  remain, rounded up to a tenth of a percent. A lead is **large** when the need is 58% or more.
- The **figures favor** a leader whose lead exceeds what could remain, or is large with a need that's 6
  points or more above the rival's expected share.
- A report is **suspicious** if it has more votes than ballots, or is 18 points or more from usual and its
  clerk hasn't checked it. Some are slips, and some are real.
- A race that isn't Certain is **Likely** if the figures favor its leader and no report is suspicious. Any
  other large lead is **Shaky**.
- The gauge takes every counted report at face value, but says "More than remain" only of a certain race.
  If just a suspicious report keeps the race from being certain, the need is "A correction", and the chart
  warns of it too. The race's card gives the same need, with the trailing candidate's surname.

### The Assembly's outlook

- Short of Certain, it's **Likely** for a party when eight races are certain or likely for it, or else
  **Shaky** when eight are at least shaky. It's **No majority** when neither party can reach eight, and
  otherwise **Too soon**. It comes from the counts and your rulings.
- A party needs eight seats, less its certain ones. A seat is open if it's neither certain nor finally
  tied, and a party can't reach eight if it needs more than are open.
- Its list runs from Harbor's safest race to Upland's, by outlook and then by need, with "a correction"
  highest. Races that nobody leads go between the parties, and equals keep the map's order on both sides.
  The eighth is marked "Deciding seat", and so is its card.

### The queue

- It has the weakened calls, then the watched race, then the races with a suspicious report that awaits a
  ruling, and then what's uncalled and Certain, Likely or Shaky, in that order. Within each group the
  Assembly comes first, and then the race with the highest need.
- **Wait** holds a race until its next report or your next decision there, and is offered only while a
  batch is unfinished or suspicious. It holds the Assembly until its outlook or party changes, or you call
  it, and isn't offered once that's Certain.
- Skip ahead stops when something has a new reason to be in the queue, or a call becomes wrong.

### Your choices

You can call a race for its leader, and the Assembly for a party that leads in eight races. What's urged
keeps its usual place and key. The table of returns can set aside or restore any report, and the prompt
says how many its figures leave out. The first of these rows that fits gives the prompt's choices.

| When | A race offers | The Assembly offers |
|-|-|-|
| The call is wrong. | It offers only Retract the call. | It offers the same. |
| The call has weakened, and a report awaits a ruling. | It says how the call has weakened, names the report, and offers Set it aside (urged), Keep it in and Retract the call. | It offers "Rule on Kingsmead" (urged), which opens the queue's first such race, and Retract the call. |
| The call has weakened. | It offers Retract the call (urged, but for rule 8) and Stand by it. | It offers the same. |
| A report awaits a ruling. | It offers Set it aside (urged) and Keep it in. | This makes no difference to it. |
| It's called. | It offers Retract the call. | It offers the same. |
| It can be called. | It offers Call. If it has a reason to be in the queue, it also offers Wait, and urges Call but for rule 6. | It offers the same. |

Reports come one at a time, and a race stays open after a ruling that leaves its call weakened.

### When a call weakens

- A call's **best** starts from the figures that you called on. It rises after each ruling, and once all
  of a minute's reports are in, so nothing counts that came and went within a minute. What a race gains
  from a suspicious report counts only once you keep that report. Standing by a call resets its best.
- A call has **weakened** when it's below its best step. A race's steps are certain, likely, leading, and
  less. The Assembly's also have shaky below likely, and it stands on the best step that eight races reach.
  Here likely means that the figures favor the party, even if a report is suspicious. A race's call also
  weakens when the other side needs 3 points less than at its best.
- A call is **wrong** when its rival is certain or the count has ended in a tie, or for the Assembly, when
  its party can't reach eight. A wrong call always counts as weakened.
- A wrong call's card and a toast say so, even if it had already weakened. For a race the map does too,
  and its seat in the tally is crossed out and read as "call wrong". The headline gives your call of the
  Assembly, and adds when that's weakened or wrong.

### Watching a race

- **Watch** pins any one race, called or not, but never the Assembly. Watching another replaces it. The
  press doesn't change what's open, and isn't a decision.
- Its card has the usual figures, and says "Watching". If the race has a reason to be in the queue, the
  card gives that too, and counts like any other at its new place. So it can be opened next, or be the race
  that the Assembly sends you to rule on. If its call has weakened, it keeps its place among those.
- With no reason, it isn't counted in "Needs you", isn't opened next after a decision, and doesn't hold up
  the review. J still visits it.
- Skip ahead also stops at each of its reports, and opens it unless a weakened call is ahead of it. If it
  has no reason, it stays open as if you had picked it.

### The review

- A right call earns a point for each minute before **Certain at**. That's the first minute that ends with
  the outlook Certain, whatever you ruled. The chart goes by whole minutes too.
- Each wrong call costs 300, even if you retracted it.
- The Assembly has a line of its own, and counts three times as much. The score includes it, and the title
  counts its wrong or missing call like a race's. The other figures are about the races.

### Presses and keys

- For half a second after what's open or its choices change, decisions are ignored. For half a second
  after a batch gets a new report, so is any ruling on that batch, by any button or key, and that holds up
  no other press. A double click in the returns rules once.
- Space and Enter press a decision's button, in the prompt or the returns, only if you've moved to it by
  keyboard since your last decision in any tab. A click or a decision leaves the focus just before the
  buttons, where Space scrolls and Tab goes on to the first. So does opening something else, or a change
  in what the prompt's button would decide.

### Saving, and two tabs

- The night is saved in your browser, with the watch. A saved Stand by is kept even where the desk
  wouldn't offer one.
- **New night** takes a number, which always brings the same returns. It clears the calls and the watch in
  every tab.
- Tabs share a night. A tab that finds a newer save stops its clock and follows it, and drops the press or
  the minute that found it. If that save has only missed this tab's latest moves, they're put back. If two
  presses of Watch cross, the later one stands, and neither conflicts with a decision.

## Limits

- **Losing a gain from a suspicious report gives no warning, unless you kept that report.** The other
  side's need can fall from 95% to 78% without the call weakening.
- **A complete, ordinary-looking report is trusted,** so none of its ballots could remain. The made-up
  clerks only make slips that get flagged, but a real one could overturn a certain race.
- **Two tabs' conflicting decisions aren't merged.** If each has one that the other lacks, which takes
  full storage or two presses within milliseconds, the tab whose save stands wins.
- **Calls can be lost while storage is full.** The page says that it couldn't save, and keeps them, but a
  reload or another tab's decision then loses them without a word. After you dismiss that notice, the next
  failure brings none.
- **A save that can't be read starts night 4 without a word.** The page has no way to get it back, nor a
  night that New night has replaced.
- **Loading an older version of the page can lose what's saved.** One that can't call the Assembly starts
  night 4 if the save has a decision about it, and one without Watch drops the watch. An older tab that's
  only been left open doesn't write over a save that it can't read.
- **A retraction can't be undone,** even once the night is final. Calling again counts from the new time.
- **A night with a tie can't be finished.** Its review still says "The viewers are still waiting", with at
  most 14 of 15. Fourteen of the 9,999 suggested nights have a tie.
- **Some words for a tie are dim.** "Nobody won" in the review and a tied race's name in the Assembly's
  list have a contrast of 3.4 to 1, and "A tie" has 3.9.
- **Some things can be out of sight.** The watched card scrolls away with the queue, and J doesn't scroll
  to the card that it opens. At some widths, such as 801, 844 and 1,201 px, the returns' Mail column is cut
  off until you scroll sideways. With forced colors on white, the gauge's bar goes and the chart's line is
  faint.

## What's proved

The proofs are about the rules, and none says what the page draws. They cover only code that runs to its
end, so nothing is proved never to panic.

- **Certainty.** A race, a called seat and the Assembly are rated certain exactly when rules 1 and 3 say,
  and a call is wrong exactly as described. site/src/rules/certainty.stet states rule 1 apart from the
  code. A certain candidate wins, provided that no batch ends with more votes than ballots, and that
  reports which aren't suspicious are right as far as they go. The label can still go for a while, if a
  suspicious report arrives.
- **The count.** Each batch holds just the newest report that has arrived, and no decision changes a
  report. The votes, what could remain, which reports are suspicious, and the needs are as described.
- **Only you call.** Each call is your last word on it. A new decision can come only from its button or
  the keyboard, at most once, and about whatever is open. A reload makes none that isn't in the save.
- **The queue.** It has everything with a reason to be there, with weakened calls first, and has the
  watched race exactly once. A call has weakened exactly when it's wrong or below its recorded best. That
  best never rises above the figures, and keeps up with them while no report awaits a ruling.
- **Your choices.** The desk offers only decisions that it will take, and always Retract for a weakened
  call. It keeps rules 6 to 8, given the code's own test of whether the figures favor a party.
- **The review.** A race's "Certain at" is the first certain entry in its record. Only a right call that
  was made before that earns minutes, and it earns just the difference.
- **Two tabs.** A tab looks at the stored save before it writes over it, unless it has just loaded or
  started a night. Joining two saves keeps the later watch, and loses none of the other tab's decisions.
  It loses none of this tab's either, unless that one has decisions that this lacks, or has started a night.

The claims about the whole page rest on Stet's experimental model of one. They don't say when a button or
a key sends a decision, or stop site/src/desk/session.stet from putting back a copy of an earlier night.

## What's only tested

- What the page shows is only tested, and so is what each button and key sends, with the rules for hasty
  presses and the focus. Most of these tests compare a night's figures with answers worked out by hand.
- So are the expected share, where large and likely begin, how a call's best rises while a report awaits a
  ruling, the rest of the queue's order, the deciding seat, where Skip ahead stops, and most of rule 9.
- So are who really won, when the Assembly was first certain, the score's total and the review's title,
  and that the made-up nights end with every count final and never overturn a certain race.
- After every event in a page test, the save is played again and compared with the night on the screen.
  Other tests open old saves, and share a night between two tabs whose saves cross or fail.
- site/src/audit.tests works seven nights on the page against a plain model of the counts, though it takes
  the page's word for weakening, Likely, Shaky and the expected share. site/src/night/assembly_model.tests
  follows the Assembly's call through 42 nights against another.

No test reads a color.

## The code

- site/src/rules has the rules, and site/src/night makes up, plays, scores and saves a night. Neither has
  vars or views.
- site/src/desk.stet has what's open. In site/src/desk, session.stet keeps the night and shares it between
  tabs, clock.stet runs it, and haste.stet guards against hasty presses.
- site/src/views draws it all, and site/src/app.stet claims who may decide and save.
- The page tests are in site/src, and share the helpers in editor.tests.

The spec functions and the plain models look like copies of the code on purpose. Don't merge one with the
code that it checks, or a single slip would change both.

The page uses Stet's look, icons, data table, dialog, toasts, tooltips and shortcuts. It leaves tabs, since
the review only exists once the night is over, and one button leads there. Stet has no part for charts
here, so the lead chart is plain SVG.
