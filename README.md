# Call It or Wait

It's 10 PM on election night in made-up Aldermere, and you run a broadcaster's decision desk. Fifteen
races are being counted, by district and ballot type. The queue brings you each one whose lead is large
against the ballots still out, and shows the share that the trailing candidate would need.

    stet run --watch    # serves it at http://127.0.0.1:8080, and needs Node 22.15 or later
    stet test           # a few of the tests need Chromium
    stet prove
    stet release        # writes the site to site/dist

The page is written in Stet, and has no server. **Stet's pages are experimental,** and this one has
been tried only in Chromium.

## How to use it

- **Go live** runs the clock, and **Skip ahead** jumps to the next thing that needs you, or to a call
  becoming wrong. A night takes about six minutes at 1×.
- **Call** the open race for its leader, or **wait** for its next report. The map opens any race.
- **Set aside** a suspicious update, or keep it. Some are a clerk's slip, and some are real. The table
  of returns can set aside or restore any report.
- Calls build the seat tally. One that weakens comes back first, for you to **retract** or **stand by**.
  If its race has a suspicious report, you're asked about that first.
- **The headline opens the Assembly,** which is a call of its own. It shows the outlook, what each party
  needs, and the races from Harbor's safest to Upland's, where the eighth is the deciding seat.
- **Watch** pins the open race at the top of the queue, behind only weakened calls. Skip ahead then stops
  at each of its reports too.
- At the end, a right call earns a point for each minute that it beat certainty by. A wrong one costs
  300, even if you retracted it. The Assembly counts three times as much.

The lit button is the one that the desk urges. Each decision's key is on its button, and "How it works"
lists the rest. The night is saved in your browser. **New night** takes a number, and a number always
brings the same returns.

## The rules that it keeps

1. **A race is certain only when the lead exceeds the most ballots that could remain.** Those are the
   uncounted ballots that were issued for each unfinished batch, and all of a batch whose report is set
   aside. A batch is one district's ballots of one type. The lead must also survive every suspicious
   batch going wholly the other way, even one that you kept.
2. **A corrected report replaces the earlier one, and is never added to it.**
3. **Only the editor makes or retracts a call.** A beaten call stays in the tally until you retract it.
   No ruling does either.
4. **A weakened call always comes first, and you can always retract it at once.**
5. **You're never urged to retract a call that isn't beaten while a report in its race awaits your
   ruling.** The prompt says how the call has weakened, names the report, and offers Set it aside, Keep
   it in and Retract the call. Reports come one at a time, and the race stays open after a ruling that
   leaves its call weakened. Stand by it is offered once none awaits a ruling, though a saved night keeps
   one that was made sooner. A beaten call offers only Retract the call.
6. **The Assembly is certain only when eight races are each certain for that party,** whatever you've
   called.
7. **Only the editor calls or retracts the Assembly.** That changes no seat's call, and no seat's call
   changes it. Rule 4 covers its call too, which goes ahead of a race's. So does rule 5, for a report in
   any race: the prompt urges "Rule on Kingsmead", which opens the first such race in the queue, and then
   offers Retract the call.
8. **Watching changes no count, outlook, call, wait or score.**
9. **The race that you watch has exactly one card,** until you stop watching it.
10. **Call is never urged short of Likely,** for a race or the Assembly. At Shaky, Wait is urged, or nothing
    if Wait isn't offered. What's urged is lit, and keeps its usual place and key.
11. **Retract is never urged while the figures still favor your call.** If a weakened call is still Likely or
    Certain by the figures alone, Stand by it is urged, and the prompt says "The figures still favor your
    call." That goes for the Assembly too. By rule 5, a report that awaits your ruling is asked about first,
    without that sentence.

These are the finer rules.

| | |
|-|-|
| A large lead | The trailing candidate needs 58% or more of what could remain, to draw level. |
| Likely | The lead is large, that need is 6 points or more above their expected share, and no report is suspicious. Any other large lead that isn't certain is shaky. |
| Suspicious | A report has more votes than ballots, or is 18 points or more from usual and its clerk hasn't checked it. |
| The gauge | It takes every counted report at face value, but says "More than remain" only of a certain race. If just a suspicious report keeps the race from being certain, the trailing candidate needs "A correction", and the chart warns of it too. Where somebody leads, the race's card in the queue gives the same need, with the trailing candidate's surname. |
| Weakened | Since its best, the other side needs 3 points less, or the call has slipped from certain, likely or ahead. Here likely goes by the figures alone, whether or not a report is suspicious. A beaten call is always weakened. |
| Wrong | A beaten call: its rival is certain, or the count has ended in a tie. Its card, the map and a toast say so, even if it had already weakened, and its seat in the tally is crossed out and read as "call wrong". It's queued with the other weakened calls. |
| A call's best | It starts from the figures that you called on, and rises after each ruling, and once all of a minute's reports are in. The one exception is what the call gains from a suspicious report, which counts only once you keep that report. The race is in the queue while it awaits your ruling. Standing by a call resets its best, but you can't stand by a beaten one. |
| Certain at | The first minute at which the race is certain once all of that minute's reports are in, whatever you ruled. The chart goes by whole minutes too. |
| A hasty press | For half a second after what's open or its choices change, decisions are ignored. For half a second after a batch gets a new report, so is any ruling on that batch, by any button or key, and that holds up no other press. A double click in the returns rules once. |
| Space and Enter | They press a decision's button, or a ruling's in the returns, only if you've moved to it by keyboard since your last decision, in any tab. A click or a decision leaves the focus just before the buttons, where Space scrolls and Tab goes on to the first. So does opening something else, or a change in what the prompt's button would decide. |
| Two tabs | They share a night. A tab that finds a newer save stops its clock and follows it, and drops the press or the minute that found it. If that save has only missed this tab's latest moves, they're put back. New night clears every tab's calls. |

And these are the Assembly's.

| | |
|-|-|
| Its outlook | Certain for a party when eight races are certain for it, else Likely when eight are certain or likely, else Shaky when eight are certain, likely or shaky. No majority when neither party can reach eight, and otherwise Too soon. It comes from the counts and your rulings. |
| A party's need | Eight, less its certain seats. A seat is open if it's neither certain nor finally tied, and a party can't reach eight if it needs more than are open. |
| Safest | By outlook, and then by the trailing candidate's need, with "a correction" highest. Races that nobody leads go between the parties, and equals keep the map's order on both sides. The eighth is marked "Deciding seat", and so is its card. |
| Calling | You can call it for a party that leads in eight races, and retract at any time. The headline gives your call until you retract it, and adds when it's weakened or wrong. |
| In the queue | Uncalled, it's there while Shaky, Likely or Certain, ahead of races with the same reason. Wait holds it until its outlook or party changes, or you call it, and isn't offered at Certain. |
| Weakened | Its party is below its best step. The steps are Certain, Likely, Shaky, leading in eight, and less. Likely goes by the figures alone. |
| Wrong | Its party can't reach eight. A wrong call is always weakened, and offers only Retract the call. |
| Its best | It starts from the figures that you called on, and rises after each ruling and each minute's reports. What a race gains from a suspicious report counts only once you keep that report. Standing by the call resets it. A step that comes and goes within one minute's reports isn't counted, since you never saw it. |
| The review | It has a line of its own, with 3 points for each minute before it was first certain, and −900 for each wrong call. Score includes it, and the title counts a wrong or missing call like a race's. The other figures are about the races. |

And these are for watching a race.

| | |
|-|-|
| What you can watch | Any one race, called or not, and never the Assembly. Watching another replaces it. The press doesn't change what's open, and isn't a decision, so it's never ignored as hasty. |
| Its card | It has the usual figures, and says "Watching", and its reason if it has one. It goes ahead of the suspicious updates and of all that's waiting to be called, even an Assembly with the same reason. By rule 4, weakened calls still come first. If its own call has weakened, it has its usual place among them. |
| With a reason | It's in the queue like any other race, at its new place. So it can be opened next, and be the race that the Assembly's prompt sends you to rule on. |
| With no reason | It isn't counted in "Needs you", isn't opened next after a decision, and doesn't hold up the review. J still visits it. |
| Skip ahead | It also stops at each of the race's reports, and then opens it, unless a weakened call is ahead of it. If it has no reason, it stays open as if you had picked it. |
| The save | The watch is saved with the night, and New night clears it. Tabs share it, and if their saves cross, the later press stands. It isn't one of your moves, so it never conflicts with a decision. |

## Limits

- **What a call gains from a suspicious report counts only once you keep that report.** So losing such a
  gain gives no warning: the other side's need can fall from 95% to 78%, and the call weakens only if
  that's below its best by the rule above.
- **A complete, ordinary-looking report is trusted,** so none of its ballots could remain. The made-up
  clerks only make slips that get flagged, but a real one could overturn a certain race.
- **Two tabs' conflicting decisions aren't merged.** If each has one that the other lacks, which takes
  full storage or two presses within milliseconds, the tab whose save stands wins.
- **An older version of the page can't read a save with a decision about the Assembly,** and starts night
  4 afresh. One from before Watch drops the watch when it saves. So reload any tab that was open before
  this version.
- **Calls can be lost while storage is full,** on a reload or once another tab decides something, and the
  tab doesn't say so. After you dismiss "Your changes couldn't be saved", the next failure brings no notice.
- **A save that can't be read starts night 4 without a word.** The page has no way to get it back, nor a
  night that New night has replaced.
- **A retraction can't be undone,** even once the night is final. Calling again counts from the new time.
- **A night with a tie can't be finished.** Its review still says "The viewers are still waiting", with at
  most 14 of 15. Fourteen of the 9,999 suggested nights have a tie.

## What's proved

The proofs are about the rules, and none says what the page draws. Nor is anything proved never to
panic: a proof covers only code that runs to its end.

**Certainty.** site/src/rules/certainty.stet states rule 1 from the reports alone, apart from the code.

- The votes, the ballots that could remain and which reports are suspicious are as described above. A
  report that's set aside counts for nothing, and all of its batch's ballots could remain.
- A race is rated Certain exactly when rule 1 holds, and its card's words end in "needs more than remain"
  exactly then. The queue gives Certain as a reason, and the prompt says that a lead or a call is certain,
  only then. That these words name the right candidate, or the Assembly's the right party, is only tested.
  So is what the prompt says of a wrong call.
- The tally counts a seat as certain exactly when rule 1 holds for the party that it's called for. A
  call is beaten exactly when it holds for the rival, or the count has ended in a tie.
- A lead is in doubt exactly when it exceeds what could remain but isn't certain, and its race then has a
  suspicious report. That's when the gauge should say "A correction".
- A certain candidate wins however the count ends, provided that no batch ends with more votes than
  ballots, and that reports which aren't suspicious are right as far as they go. The label itself can
  still go for a while, if a suspicious report arrives.
- The chart and the review read a record of each race. Its last entry always has the race's present lead,
  what's out, and whether it's certain. A minute adds at most that one entry, and changes no earlier one.
  That a ruling changes none is only tested.

**Corrections.**

- A report is taken exactly when it's its batch's first, or newer than the one that's held. The earlier
  report's votes then leave the totals as the new ones go in, and no other batch changes.
- All night, each batch holds the newest of the reports that have arrived for it. The clock brings them in
  order until one isn't yet due, and a newer one is counted whatever you ruled before. No decision changes
  a report. That a clerk numbers a correction as newer is only tested.

**Only the editor.**

- Each race's call, and the Assembly's, is just what your last call or retraction there says. No report,
  passing minute or skip ahead makes a decision. A decision changes no race but its own, and one about the
  Assembly changes none. Of the decisions in a race, only a ruling touches the Assembly.
- In the whole page, a new call or retraction can only come from the decision buttons or the keyboard. A
  ruling can also come from its button in the returns. Each decision that they send is made at most once,
  about whatever is open.
- The page builds the night that it shows only from a save or by New night. A reload makes no decision
  that isn't in the save. That it brings back every one, in order and at its own minute, is only tested.
- A tab looks at the stored save before it writes over it, unless it has just loaded or started a night.
  That it then notices another tab's newer save, and follows it, is only tested.
- Merging another tab's save with this tab's night loses none of that tab's decisions. It loses none of
  this one's either, unless that tab has decisions that this one lacks, or has started a night.

These don't cover when the buttons and keys send a decision, or when New night starts one. Nor do they
stop site/src/desk.stet from putting back a copy of an earlier night. Those are left to the page tests.
The claims about the whole page also rest on Stet's experimental model of one.

**The queue and the tally.**

- The ballots that a trailing candidate needs are the fewest that draw level, and the share is that
  number rounded up to a tenth of a percent.
- An uncalled race is in the queue if its lead is over a sixth of what could remain, unless you're waiting
  on it. That's a need of about 58.4%, a little above the rule's 58%. Any race with a suspicious report
  that awaits your ruling is in the queue too.
- Weakened calls are in the queue, ahead of everything else. A call is weakened exactly when it's beaten,
  or has slipped or lost 3 points since its recorded best.
- That best is at least as good as the figures after every minute or ruling that left no report awaiting a
  ruling, back to when you made the call or stood by it. No minute or ruling raises it above the figures
  that it ends on, so those between two reports in the same minute never count.
- A race waits only when you tell it to, only while a batch is unfinished or suspicious, and only until
  its next report or your next decision there.
- A race offers only decisions that it will take. A weakened call can always be retracted, and that's
  the only choice for a beaten one. Otherwise the first report that awaits a ruling is asked about
  first, and Retract is never the first choice while there's one. Stand by is offered only for a weakened
  call.
- If none of a race's reports awaits a ruling, you can retract its call, or stand by that if it's weakened
  but not beaten. If it has no call, you can call it for its leader and nobody else.
- The called and uncalled seats add up to all the seats.

**The Assembly.** "Eight" is proved as more than half of the races.

- It's rated Certain for a party, and that party needs no more seats, exactly when rule 1 holds for it in
  eight races. The queue gives Certain as its reason, and the prompt says that eight races or your call
  are certain, only then. Likely and Shaky follow from the races' outlooks as described above.
- A party can't reach eight exactly when eight or more seats are certain for its rival or finally tied. A
  call is wrong exactly then, and there's No majority exactly when that's so of both parties. The need and
  the open seats are as described above.
- The list has every race once. Its order, and so the deciding seat, are only tested.
- Uncalled, it's in the queue exactly when it's Shaky, Likely or Certain and you aren't waiting. A wait
  starts only when you say, and a minute or a ruling ends it exactly when the outlook or its party has
  changed. In the queue, only the watched race or one with a more urgent reason is ahead of it, and none
  is when it has weakened.
- A call is weakened exactly when it's wrong or its party is below its recorded best. No minute or ruling
  lowers that best or raises it above the figures, and it keeps up with them while no report awaits a
  ruling. Of the steps, Certain and leading in eight are proved to be as described. Likely, Shaky, and how
  the best rises while a report awaits a ruling, are only tested.
- It offers only decisions that it will take. You can call it for a party that leads in eight races and
  no other, and always retract. Wait is offered only at Shaky or Likely, and a wrong call offers only
  Retract. When a call is weakened but not wrong and a report awaits a ruling, you're sent to a race that
  has one, and Stand by is withheld. That it's the queue's first such race is only tested.

**What's urged,** for a race and for the Assembly.

- It's one of the choices that are offered, and only for something that has a reason to be in the queue.
- Call is urged exactly when that reason is Likely or Certain, and for the leader. So a race's call is
  never urged if the rival is expected to get what they need, nor the Assembly's unless eight races are
  likely or certain. Wait is urged exactly when the reason is Shaky and Wait is offered.
- A wrong call urges Retract. Otherwise, while a report awaits a ruling, a race urges Set it aside, and a
  weakened Assembly urges no decision. After that, a weakened call urges Stand by if the figures favor it,
  and else Retract.
- Retract is never urged while the figures favor the call, which for the Assembly means in eight races.

These claims share the code's test of whether the figures favor a party. That it draws the line at 58% and
6 points, and that the page lights the urged button, are only tested.

**The review.**

- Only a right call that was made before its "Certain at" earns minutes, and it earns just the difference.
  Finding who really won, when the Assembly was first certain, and what wrong calls cost, are only tested.
- A race's "Certain at" is the first certain entry in its record, which has nothing from between two
  reports in the same minute.

**Watching.**

- The queue has the watched race exactly once, marks no other as watched, and has only weakened calls
  ahead of it. Nothing else is there without a reason.
- Watching takes nothing out of the queue, and changes no reason, nor how many cards have one. That
  "Needs you" shows that number is only tested.
- Pressing Watch makes no decision and passes no minute. The rest of rule 8 is only tested. Like a
  decision, the press is dropped if it finds another tab's newer save, and this tab then follows that.
- Skip ahead changes no call, and knows exactly when it has brought a report in the watched race. That it
  stops there, and what it opens, are only tested.
- Merging two tabs' saves of a night keeps the watch that was pressed later.

## What's only tested

- All that the page shows, and that each button and key sends the right decision. Most page tests compare
  night 4's figures with answers worked out by hand. site/src/audit.tests works seven nights against a
  plain model, and reads back the calls, the open race's votes, the need on the gauge and on each card,
  each place on the desk that says certain or wrong, what the prompt offers and urges, and its note of the
  reports that you set aside. It reads back the headline, and the Assembly's card, needs and list too, and
  the watched race's card and place. The model takes the page's word for whether a call has weakened, for
  Likely and Shaky, and for the expected share.
- The Assembly's call through 42 nights of random decisions, minute by minute, against a plain model that
  keeps its own best and its own wait. That's site/src/night/assembly_model.tests.
- What the prompt says of a report or of the figures, where Skip ahead stops, and the review's title.
- That Space and Enter decide only what you've moved to, however you last came to a button. That's
  site/src/focus.tests. That a new report holds up just its own batch's rulings, however it comes, is
  site/src/new_report.tests.
- That a watched race with no reason isn't opened next and doesn't hold up the review, and that watching
  leaves the score alone.
- That a reload brings back the same night. After every event in a page test, the save is played again
  and compared with the night on the screen, and its watch with the desk's. Four tests open older saves.
  Two have a Stand by that the desk wouldn't offer now, one has eight called seats, which used to call the
  Assembly, and one is from just before Watch.
- The expected share, where likely ends and shaky begins, that a large lead starts at just 58%, how a call's
  best rises while a report awaits a ruling, that standing by resets it, and the rest of the queue's order.
- That the made-up nights end with every count final, and never overturn a certain race. Their clerks
  only make slips that get flagged.
- The score's total, and two tabs sharing a night, even when their saves cross or fail.

Two things are neither. A browser has no lock on its storage, so if two tabs each make a decision within
a few milliseconds, one can be lost. And while storage is full, the page says so and keeps your calls,
but they're lost if you reload, or decide something in another tab, before this one has saved again.

No test reads a color. That "Too soon" and "Nobody leads" have a contrast of at least 4.8 to 1 on any
card, open or not, was worked out from the style sheets.

## The code

site/src/rules has the rules, and site/src/night makes up, plays and scores a night. Neither has vars
or views. site/src/desk.stet has the page's state, and site/src/views draws it.

It uses Stet's look, icons, data table, dialog, toasts, tooltips and shortcuts. It leaves tabs, since the
review only exists once the night is over, and one button leads there. Stet has no part for charts
here, so the lead chart is plain SVG.
