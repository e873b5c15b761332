# Reviews

## 2027-01-09, at 08ebf63

One bug, which is rare. None was found in watching.

**Tried,** on the built page in Chromium:

- About 5,000 random steps over 45 nights, five of them with a tie, mixing decisions, rulings, watching,
  skips, reloads and two tabs. The cards, choices, tally, Assembly's list and score were compared with a
  separate model of README.md's rules, which worked out weakening for itself. They differed only by bug 1.
- A call racing another tab's Skip ahead, 120 times. No call that had been saved was lost. Four presses
  were dropped, as README.md allows.
- Night numbers from −2^63 to 2^63−1 and mistyped ones, a held Enter, keys with Ctrl, Alt or Meta, keys
  behind a dialog, full storage, damaged saves, a save of 5,000 rulings (0.2 s to open), and a 360 px phone.
- The contrast of "Too soon" and "Nobody leads" on a card, which measured 5.4 to 6.9.

Nights 1 to 9,999 were also played through the rules, with no editor. Every count ended final.

### Bug 1: the review can date certainty from a minute when the race wasn't shown as certain

- **Input.** Start night 8659, and run to 11:31 PM. Ashcombe is Likely, with a need of 75.1%. Call it for
  Yusuf Varga, run to the end, and open the review.
- **The right answer** is "Certain at" 12:09 AM, "Right, 38 min early" and a score of 38. A right call
  earns a point for each minute that it beat certainty by. The desk shows Ashcombe as "Shaky lead" from
  11:32 PM, and first as Certain at 12:09 AM. The Assembly's rules already leave out a step that comes and
  goes within one minute's reports, "since you never saw it".
- **The page** gives "Certain at" 11:32 PM, "Right, 1 min early" and a score of 1. Also, at 11:32 PM,
  setting aside the report that it asks about brings "Idris Okafor now needs 73.7% of what could remain,
  down from 100% or more", and urges Retract. The gauge had gone from 75.1%, less than 3 points away.
- **How often.** Of the 9,999 nights that New night suggests, it's also on 1363 (Skarrow), 2036
  (Larkfield), 6788 (Skarrow), 7734 (Kingsmead) and 9357 (Wyeford), by 3 to 32 minutes.

### For the owner to decide

Each of these was seen. README.md allows them, or doesn't say.

1. **A call can weaken from a best that was never on the screen.** On night 41, call Kingsmead at 10:39 PM,
   at a need of 53.8%. A minute later the need has risen to 59.4%, and the call "has weakened", "down from
   65.6%". A race's best rises with every report, but the Assembly's only with each minute.
2. **A Certain race can stop being certain.** On night 32, Larkfield "can't be caught" at 11:16 PM. At 11:17
   a clerk's slip makes it "Shaky lead". Set the slip aside, and Retract is urged on a call that can't lose.
   That follows from rule 1, and Certain is lost like this on at least 8 of nights 1 to 150.
3. **Losing a gain from a suspicious report gives no warning.** On night 5, call Skarrow at 10:00 PM and
   rule on nothing. At 12:22 AM the need falls from 94.8% to 78.1%, and the call doesn't come back.
4. **Calls are lost while storage is full,** on a reload, or once another tab decides something. The tab
   that loses its call to the other doesn't say so. And after Dismiss on "Your changes couldn't be saved",
   the next call that isn't saved brings no notice.
5. **A save that can't be read starts night 4 without a word.** One that was cut short did that. Its text
   is kept in storage, but the page has no way to get it back, nor a night that New night has replaced.
6. **Some words for a tie are still dim.** On night 1547, "Nobody won" in the review and Kingsmead in the
   Assembly's list have a contrast of 3.4 to 1, and "A tie" has 3.9.

## 2027-01-09, a second look, at f22b991

No new bug. The code hasn't changed since the review above, so its bug 1 and its six questions stand.

**Tried,** on the built page in Chromium, where that review hadn't looked:

- **The live clock.** 40 nights were played live, with the timers sped up and 4,367 random decisions, some
  at a phone's width. After each of about 9,900 steps, the returns, the wire, the gauge and its expected
  share, the chart's latest point, the map and the names in the prompt were compared with a separate model.
  So was each review's table, under random sorts. Nothing differed.
- **Other tabs, while live.** A whole night at 5× with two idle tabs, one of them slowed, and then two live
  tabs, a frozen one, and one brought back by Back. No call was lost, and only one clock ran at a time.
- **A tab from before the Assembly could be called** (aae5757), left open beside this version. It did no
  harm, though README.md warns of it. It kept its night, said that it couldn't save, and left the save alone.
- Storage that's denied outright, double clicks and keys with no gap between them, Caps Lock, the review
  coming up behind the help, and 13 window sizes from 280 to 1,920 px wide.

In that model, no Certain race was overturned on nights 1 to 9,999, whether suspicious reports were left in
or set aside.

### For the owner to decide

Each of these was seen. README.md allows them, or doesn't say.

7. **Call is the urged button even when the page expects the leader to lose.** On night 4 at 11:16 PM, Old
   Alder's Elio Okafor needs 58.6% and is expected to get 64.2%. "Call it for Tess Abara" is lit as it would
   be at Likely, and she loses. In the model, where a race first comes up like that, the call is wrong 64%
   of the time. And on night 422 at 12:18 AM, keep Tern Bay's suspicious report, and a lead of 2 votes is
   "a big lead", with Call urged.
8. **Setting a slip aside also drops the good partial report before it, and then Retract is urged.** On night
   6, call Millrace at 10:58 PM, at a need of 95.2%. A minute later, set aside the slip, as urged. The call
   "has weakened", to 87.7%, with no real news. This is question 2 without certainty, and the model finds a
   Likely race that it can happen to on about one night in nine.
9. **A press of Restore can set aside the clerk's correction.** On night 4, set aside Dunmarsh's report, and
   go live with Dunmarsh open. Its correction comes at 10:33 PM, and the Restore button becomes Set aside.
   A press 0.15 s later was taken, since the prompt's choices hadn't changed. The correction then stays out
   all night. The prompt notes a report set aside, but the queue never brings it up.
10. **Space makes decisions after a click on one.** On night 4, click "Call it for Dara Moreau" in The Ness,
    and press Space three times, as if to scroll. That sets aside two reports and calls Old Alder, since the
    focus stays on the first choice of whatever opens next.
11. **A retraction can't be undone, even once the night is final.** On night 4, The Ness called at 10:00 PM
    scores 100. Go back to the desk from the review, open it and press R. Calling it again scores 0.
12. **A night with a tie can't be finished.** On night 2923, call the fourteen races that somebody won, and
    the Assembly. The review says "The viewers are still waiting" and "14 of 15". Fourteen of the 9,999
    suggested nights have a tie.
13. **Some things can be out of sight.** The watched card scrolls away with the queue, and J doesn't scroll
    to the card that it opens. At 801, 844 and 1,201 px wide, the returns' Mail column is cut off until you
    scroll it sideways. With forced colors on white, the gauge's bar goes, and the chart's line is barely seen.
