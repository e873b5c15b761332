# Reviews

## 2027-01-09, at 08ebf63

One bug, which is rare. None was found in watching.

**Tried,** on the built page in Chromium:

- About 5,000 random steps over 45 nights, five of them with a tie, mixing decisions, rulings, watching,
  skips, reloads and two tabs. The cards, choices, tally, Assembly's list and score were compared with a
  separate model of README.md's rules, which worked out weakening for itself. They differed only by bug 1.
- A call racing another tab's Skip ahead, 120 times. No call that had been saved was lost. Four presses
  were dropped, as README.md allows.
- Night numbers from −2^63 to 2^63−1 and mistyped ones, a held Enter, keys with Ctrl, Alt or Meta, keys
  behind a dialog, full storage, damaged saves, a save of 5,000 rulings (0.2 s to open), and a 360 px phone.
- The contrast of "Too soon" and "Nobody leads" on a card, which measured 5.4 to 6.9.

Nights 1 to 9,999 were also played through the rules, with no editor. Every count ended final.

### Bug 1: the review can date certainty from a minute when the race wasn't shown as certain

- **Input.** Start night 8659, and run to 11:31 PM. Ashcombe is Likely, with a need of 75.1%. Call it for
  Yusuf Varga, run to the end, and open the review.
- **The right answer** is "Certain at" 12:09 AM, "Right, 38 min early" and a score of 38. A right call
  earns a point for each minute that it beat certainty by. The desk shows Ashcombe as "Shaky lead" from
  11:32 PM, and first as Certain at 12:09 AM. The Assembly's rules already leave out a step that comes and
  goes within one minute's reports, "since you never saw it".
- **The page** gives "Certain at" 11:32 PM, "Right, 1 min early" and a score of 1. Also, at 11:32 PM,
  setting aside the report that it asks about brings "Idris Okafor now needs 73.7% of what could remain,
  down from 100% or more", and urges Retract. The gauge had gone from 75.1%, less than 3 points away.
- **How often.** Of the 9,999 nights that New night suggests, it's also on 1363 (Skarrow), 2036
  (Larkfield), 6788 (Skarrow), 7734 (Kingsmead) and 9357 (Wyeford), by 3 to 32 minutes.

### For the owner to decide

Each of these was seen. README.md allows them, or doesn't say.

1. **A call can weaken from a best that was never on the screen.** On night 41, call Kingsmead at 10:39 PM,
   at a need of 53.8%. A minute later the need has risen to 59.4%, and the call "has weakened", "down from
   65.6%". A race's best rises with every report, but the Assembly's only with each minute.
2. **A Certain race can stop being certain.** On night 32, Larkfield "can't be caught" at 11:16 PM. At 11:17
   a clerk's slip makes it "Shaky lead". Set the slip aside, and Retract is urged on a call that can't lose.
   That follows from rule 1, and Certain is lost like this on at least 8 of nights 1 to 150.
3. **Losing a gain from a suspicious report gives no warning.** On night 5, call Skarrow at 10:00 PM and
   rule on nothing. At 12:22 AM the need falls from 94.8% to 78.1%, and the call doesn't come back.
4. **Calls are lost while storage is full,** on a reload, or once another tab decides something. The tab
   that loses its call to the other doesn't say so. And after Dismiss on "Your changes couldn't be saved",
   the next call that isn't saved brings no notice.
5. **A save that can't be read starts night 4 without a word.** One that was cut short did that. Its text
   is kept in storage, but the page has no way to get it back, nor a night that New night has replaced.
6. **Some words for a tie are still dim.** On night 1547, "Nobody won" in the review and Kingsmead in the
   Assembly's list have a contrast of 3.4 to 1, and "A tie" has 3.9.
