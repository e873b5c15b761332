import ../rules/samples { race_of, report }

expect need_line(race_of([report(9, 9)])) is none

// All that's out would draw level with the first lead, but not with the second.
expect need_line(race_of([report(600, 400), report(800, 0, stage: :confirmed)], size: 3))
  == "Usher needs 100.0%"

expect need_line(race_of([report(600, 400), report(801, 0, stage: :confirmed)], size: 3))
  == "Usher needs more than remain"

expect need_line(race_of([report(400, 600)])) == "Holt needs 53.4%"
