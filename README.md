# Call It or Wait

It's 10 PM on election night in made-up Aldermere, and you run a broadcaster's decision desk. Fifteen
races are being counted, by district and ballot type. The queue brings you each one whose lead is large
against the ballots still out, and shows the share that the trailing candidate would need.

    stet run --watch    # serves it at http://127.0.0.1:8080, and needs Node 22.15 or later
    stet test           # a few of the tests need Chromium
    stet prove
    stet release        # writes the site to site/dist

The page is written in Stet, and has no server. **Stet's pages are experimental,** and this one has
been tried only in Chromium.

## How to use it

- **Go live** runs the clock, and **Skip ahead** jumps to the next race that needs you. A night takes
  about six minutes at 1×.
- **Call** the open race for its leader, or **wait** for its next report. The map opens any race.
- **Set aside** a suspicious update, or keep it. Some are a clerk's slip, and some are real. The table
  of returns can set aside or restore any report.
- Calls build the seat tally. One that weakens comes back first, for you to **retract** or **stand by**.
- At the end, a right call earns a point for each minute that it beat certainty by. A wrong one costs
  300, even if you retracted it.

Each decision's key is on its button, and "How it works" lists the rest. The night is saved in your
browser. **New night** takes a number, and a number always brings the same returns.

## The rules that it keeps

1. **A race is certain only when the lead exceeds the most ballots that could remain.** Those are the
   uncounted ballots that were issued for each unfinished batch, and all of a batch whose report is set
   aside. A batch is one district's ballots of one type. The lead must also survive every suspicious
   batch going wholly the other way, even one that you kept.
2. **A corrected report replaces the earlier one, and is never added to it.**
3. **Only the editor makes or retracts a call.** A beaten call stays in the tally until you retract it.

The brief leaves these open, so they're this page's choices.

| | |
|-|-|
| A large lead | The trailing candidate needs 58% or more of what could remain, to draw level. |
| Likely | The lead is large, that need is 6 points or more above their expected share, and no report is suspicious. Any other large lead that isn't certain is shaky. |
| Suspicious | A report has more votes than ballots, or is 18 points or more from usual and its clerk hasn't checked it. |
| Weakened | Since its best, the other side needs 3 points less, or the call has slipped from certain, likely or ahead. What a call gains from a suspicious report joins its best once you keep that report, and the race is in the queue until you rule on it. Standing by a call resets its best, but you can't stand by a beaten one. |
| A hasty press | For half a second after the open race or its choices change, decisions are ignored. |

## What's proved

These hold for every call of the functions in site/src/rules and site/src/night/evening.stet that
returns. They aren't proved never to panic.

- A count is rated certain only when the lead exceeds the most ballots that could remain.
- A certain candidate wins however the count ends, provided that no batch ends with more votes than
  ballots, and that reports which aren't suspicious are right as far as they go.
- A batch takes a report exactly when it's the first or a newer one. The earlier report's votes then
  leave the race's totals as the new ones go in. Any other report changes nothing.
- A report that's set aside counts for nothing, and all of its batch's ballots could remain.
- No report, tick of the clock or skip ahead makes, changes or retracts a call. Of the editor's
  decisions, only calling and retracting do, and only in that race.
- The ballots that a trailing candidate needs are the fewest that draw level, and the share is that
  number rounded up to a tenth of a percent.
- An uncalled race whose lead is over a sixth of what could remain is in the queue, unless you're
  waiting on it.
- Weakened calls are in the queue, ahead of everything else. A call counts as weakened if its rival is
  certain, or if it has lost the lead that it had at its recorded best.
- The called and uncalled seats add up to all the seats, and the Assembly is called exactly when one
  party has been called in more than half.

## What's only tested

- All that the page shows, and that each button and key sends the right decision. The page tests read
  back one night's figures, and compare them with answers worked out by hand.
- Which reports are suspicious, the expected share, where likely ends and shaky begins, recording a
  call's best, the other ways that it weakens, and the rest of the queue's order.
- That the made-up nights end with every count final, and never overturn a certain race. Their clerks
  only make slips that get flagged. In a real count, an error that looked ordinary could overturn one.
- The score, saving and replaying a night, and two tabs sharing one.

## The code

site/src/rules has the rules, and site/src/night makes up, plays and scores a night. Neither has vars
or views. site/src/desk.stet has the page's state, and site/src/views draws it.

It uses Stet's look, icons, data table, dialog, toasts, tooltips and shortcuts. It leaves tabs, since the
review only exists once the night is over, and one button leads there. Stet has no part for charts
here, so the lead chart is plain SVG.
