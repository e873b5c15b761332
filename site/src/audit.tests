// Works the page, and after each step reads it back against a plain model. Every call has to be one
// that the editor made, every place that says "certain" has to be right, and so does each question.
import random { Rng }
import test_tabs { BrowserTab, css, wait }
import ./editor { choose, open_assembly, run_for, shown, sit_down_at, stored_progress, watched }
import ./night/ledger { Ledger }
import ./night/script { Script, script_for }
import ./rules/votes { Party }
import ./views/words { batch_name, clock_time }

with test_tabs

// The strokes of the icon on a wrong call's seat.
const cross = "M18 6 6 18M6 6l12 12"

// `calls` and `assembly` change only when the editor presses a button that says it calls or
// retracts.
data Audit {
  tab: BrowserTab,
  script: Script,
  ledger: Ledger,
  calls: List<Party?>,
  assembly: Party? = none,
  watched: Size? = none,
}

fn Audit.new(night: Int) -> Audit {
  (tab, script) = (sit_down_at(night, 0), script_for(night))
  var audit = Audit { tab, script, ledger: Ledger(script), calls: List.filled(15, none) }
  audit.check()
  audit
}

fn Audit.name(self, race: Size) -> Text { @script.races[race].seat.name }

fn Audit.race_named(self, name: Str) -> Size {
  @script.races.find_where(race => race.seat.name == name) else panic("no race is called {name}")
}

// Returns none if the Assembly is open.
fn Audit.open_race(self) -> Size? {
  name = shown(@tab, ".race h2")[0]
  if name == "The Assembly" { none } else { @race_named(name) }
}

fn Audit.is_over(self) -> Bool { shown(@tab, ".lamp") == ["Final"] }

fn Audit.has_certain_call(self, race: Size) -> Bool {
  @calls[race] is not none and @calls[race] == @ledger.certain_winner(race)
}

fn Audit.has_wrong_call(self, race: Size) -> Bool {
  @calls[race] is some(party) and @ledger.has_lost(race, party)
}

// Presses one of the open race's buttons, and takes its label's word for what that does.
fn Audit.answer(edit self, label: Str) {
  race = @open_race() else return @answer_assembly(label)
  for party in Party.all {
    if label == "Call it for {@script.races[race].candidate(party)}" { @calls[race] = party }
  }

  if label == "Retract the call" { @calls[race] = none }
  if label is "Set it aside" | "Keep it in" and @ledger.batch_to_rule_on(race) is some(batch) {
    @ledger.rule(race, batch, label == "Set it aside")
  }

  choose(@tab, label)
}

fn Audit.answer_assembly(edit self, label: Str) {
  for party in Party.all {
    if label == "Call it for {party.label}" { @assembly = party }
  }

  if label == "Retract the call" { @assembly = none }
  choose(@tab, label)
}

// Opens the Assembly, and calls it if it can be called.
fn Audit.call_assembly(edit self) {
  open_assembly(@tab)
  if shown(@tab, ".choices .call").first() is some(label) {
    @answer(label)
    @tab.click(css(".headline"))
  }
}

fn Audit.set_aside_or_restore(edit self, batch: Size) {
  race = @open_race() else return
  name = batch_name(@script.races[race].count.batches[batch])
  verb = if @tab.is_visible("Restore {name}") { "Restore" } else { "Set aside" }
  if not @tab.is_visible("{verb} {name}") { return }
  @ledger.rule(race, batch, verb == "Set aside")
  choose(@tab, "{verb} {name}")
}

// Keeps the race's suspicious reports, and then calls it for whoever leads.
fn Audit.call_rashly(edit self, race: Size) {
  choose(@tab, "Open {@name(race)}")
  while @tab.is_visible("Keep it in") {
    @answer("Keep it in")
    choose(@tab, "Open {@name(race)}")
  }

  if shown(@tab, ".choices .call").first() is some(label) {
    @answer(label)
    choose(@tab, "Open {@name(race)}")
  }
}

fn Audit.toggle_watch(edit self) {
  open = @open_race()
  before = stored_progress(@tab) else panic("a started night is saved")
  if open is some(race) {
    @watched = if @watched == race { none } else { race }
  }

  @tab.press("v")
  expect @open_race() == open and stored_progress(@tab) == before
}

fn Audit.follow_clock(edit self) {
  time = shown(@tab, ".clock time")[0]
  for minute in 0..600 {
    if clock_time(minute) == time { @ledger.run_until(minute) }
  }
}

fn Audit.check(edit self) {
  @follow_clock()
  @check_tally()
  @check_map_and_queue()
  @check_headline_and_card()
  @check_watch()
  @check_urged_call()
  if @open_race() is some(race) {
    @check_open_race(race)
    @check_question(race)
  } else {
    @check_open_assembly()
  }
}

// Returns each card's name and its reason, which is empty if it's there only because it's watched.
fn Audit.cards(self) -> (List<Text>, List<Text>) {
  queued = shown(@tab, ".entry strong")
  var reasons = shown(@tab, ".entry .reason")
  if shown(@tab, ".watching + strong").first() is some(name) and queued.find(name) is some(place) {
    reasons.insert(place, "")
  }

  (queued, reasons)
}

fn Audit.check_watch(self) {
  (queued, reasons) = @cards()
  expect shown(@tab, ".queue h2") == ["Needs you · {reasons.count(reason => reason != "")}"]
  expect shown(@tab, ".watch").first()
    == @open_race().map(open => if @watched == open { "Stop watching" } else { "Watch" })
  expect watched(@tab).first() == @watched.map(race => @name(race))

  name = @name(@watched else return)
  expect queued.count(card => card == name) == 1
  place = queued.find(name) else panic("{name} has no card")
  weakened = reasons.count(reason => reason is "Call weakened" | "Call wrong")
  expect reasons[..weakened].all(reason => reason is "Call weakened" | "Call wrong")
  expect place <= weakened
}

// Whatever is open, its card says whether to urge a call, a wait or neither.
fn Audit.check_urged_call(self) {
  (queued, reasons) = @cards()
  reason = queued.find(shown(@tab, ".race h2")[0]).map(place => reasons[place]) else ""
  (choices, urged) = (shown(@tab, ".choices button"), shown(@tab, ".urged"))
  match reason {
    "Likely" | "Certain" => expect urged.size == 1 and urged == shown(@tab, ".choices .call")
    "Shaky lead" => expect urged == choices.filter(label => label == "Wait")
    "" => expect urged.is_empty()
    else => expect urged.size == 1 and @tab.count(css(".urged.call")) == 0
  }
}

fn Audit.has_wrong_assembly_call(self) -> Bool {
  @assembly is some(party) and @ledger.seats_in_reach(party) < 8
}

fn Audit.check_headline_and_card(self) {
  (queued, reasons) = @cards()
  place = queued.find("The Assembly")
  card = place.map(found => reasons[found])
  expect (card == "Call wrong") == @has_wrong_assembly_call()
  expect (card == "Certain") == (@assembly is none and @ledger.assembly_winner() is not none)
  if card is some("Call wrong" | "Call weakened") { expect place == 0 }

  headline = shown(@tab, ".headline")[0]
  if @assembly is some(party) {
    warning = card.map(reason => " · {reason}") else ""
    expect headline == "Your desk calls the Assembly for {party.label}{warning}"
  } else {
    expect headline.starts_with("8 seats win")
  }
}

fn Audit.check_open_assembly(self) {
  winner = @ledger.assembly_winner()
  for party in Party.all {
    expect (shown(@tab, ".outlook") == ["Certain for {party.label}"]) == (winner == party)
    (certain, in_reach) = (@ledger.certain_seats(party), @ledger.seats_in_reach(party))
    open = (in_reach - certain).with_noun("seat", "seats")
    expect shown(@tab, ".needs .{party.name}") == [
      if certain >= 8 {
        "{party.label} has eight certain seats"
      } else if in_reach < 8 {
        "{party.label} can't reach eight"
      } else {
        "{party.label} needs {8 - certain} of the {open} still open"
      },
    ]
  }

  expect (@tab.count(css(".outlook svg")) == 1) == (winner is not none)
  expect @tab.has_text(css(".prompt"), "can't be caught")
    == (winner is not none and @assembly is none)
  if @has_wrong_assembly_call() {
    expect shown(@tab, ".choices button") == ["Retract the call"]
  }

  races = shown(@tab, ".ladder tbody button").map(name => @race_named(name))
  expect races.sorted() == List.filled_by(15, race => race)
  expect shown(@tab, ".ladder .rival") == races.map(race => @need_line(race) else "Nobody leads")
  expect shown(@tab, ".ladder .standing").map(label => label == "Certain")
    == races.map(race => @ledger.certain_winner(race) is not none)
}

fn Audit.check_tally(self) {
  races: List<Size> = List.filled_by(15, race => race)
  called = Party.all.map(party => races.filter(race => @calls[race] == party))
  expect shown(@tab, ".total strong") == called.map(seats => "{seats.size}")
  expect shown(@tab, ".total small")
    == called.map(seats => "{seats.count(race => @has_certain_call(race))} certain")
  for race, call in @calls {
    party = call else continue
    verdict = if @has_wrong_call(race) { ", call wrong" } else { "" }
    seat = ".seat[aria-label='{@name(race)}, called for {party.label}{verdict}']"
    expect @tab.count(css(seat)) == 1
    classes = (@tab.attribute(css(seat), "class") else "").words().list()
    expect classes.has("certain") == @has_certain_call(race)
    padlocks = @tab.count(css("{seat} svg")) - classes.count(name => name == "weakened")
    expect padlocks == if @has_certain_call(race) { 1 } else { 0 }
    is_crossed = @tab.count(css("{seat} path[d='{cross}']")) == 1
    expect is_crossed == @has_wrong_call(race)
  }
}

fn Audit.check_map_and_queue(self) {
  statuses = shown(@tab, ".hexagon small")
  (queued, reasons) = @cards()
  for race, call in @calls {
    is_certain = call is none and @ledger.certain_winner(race) is not none
    expect (statuses[race] == "Certain") == is_certain
    is_wrong = @has_wrong_call(race)
    expect (statuses[race] is "Called" | "Weakened") == (call is not none and not is_wrong)
    expect (statuses[race] == "Wrong") == is_wrong
    card = queued.find(@name(race)).map(place => reasons[place])
    expect (card == "Call wrong") == is_wrong
    expect (card == "Call weakened") == (statuses[race] == "Weakened")
    if queued.find(@name(race)) is some(place) and reasons[place] == "Certain" { expect is_certain }
  }

  races = queued.filter(name => name != "The Assembly").map(name => @race_named(name))
  expect shown(@tab, ".entry .rival") == races.filter_map(race => @need_line(race))
}

fn Audit.need_line(self, race: Size) -> Text? {
  need = try @ledger.need(race)
  is_harbor_ahead = @ledger.votes(race, :harbor) > @ledger.votes(race, :upland)
  trailer = @script.races[race].candidate(if is_harbor_ahead { :upland } else { :harbor })
  "{trailer.words().list()[1]} needs {need.lower_ascii()}"
}

fn Audit.check_open_race(self, race: Size) {
  expect shown(@tab, ".candidate .votes")
    == Party.all.map(party => @ledger.votes(race, party).with_commas())

  // Whatever the prompt asks, it says when those votes leave something out.
  expect shown(@tab, ".caveat").filter(line => line.starts_with("These figures"))
    == match @ledger.reports_set_aside(race) {
      0 => List<Text>()
      1 => ["These figures leave out 1 report that you set aside."]
      several => ["These figures leave out {several} reports that you set aside."]
    }

  is_certain = @ledger.certain_winner(race) is not none
  expect (shown(@tab, ".outlook") == ["Certain"]) == is_certain
  expect (@tab.count(css(".outlook svg")) == 1) == is_certain

  // The gauge and the chart say that a lead is safe in their own ways, so they're held to it too.
  expect (shown(@tab, ".need .figure") == ["More than remain"]) == is_certain
  expect shown(@tab, ".need .figure").join("") == (@ledger.need(race) else "")
  is_outside_band =
    (@ledger.votes(race, :harbor) - @ledger.votes(race, :upland)).abs() > @ledger.out(race)
  expect @tab.has_text(css(".chart"), "suspicious") == (is_outside_band and not is_certain)

  if @tab.has_text(css(".prompt"), "can't be caught") {
    expect is_certain and not @has_certain_call(race)
  }

  expect @tab.has_text(css(".prompt"), "The count has made it certain.")
    == (@has_certain_call(race) and @ledger.batch_to_rule_on(race) is none)
}

data Question { is_weakened: Bool, is_wrong: Bool, has_report: Bool }

// The model doesn't keep a call's best, so it takes the map's word that a call has weakened.
fn Audit.question(self, race: Size) -> Question {
  Question {
    is_weakened: @calls[race] is not none and shown(@tab, ".hexagon small")[race] != "Called",
    is_wrong: @has_wrong_call(race),
    has_report: @ledger.batch_to_rule_on(race) is not none,
  }
}

// The call is ahead, and its rival needs 58% or more, which is 6 points above what's expected.
fn Audit.gauge_favors_call(self, race: Size) -> Bool {
  party = @calls[race] else return false
  if @ledger.votes(race, party) <= @ledger.votes(race, party.rival()) { return false }
  figures = shown(@tab, ".need .figure, .expectation strong")
  if figures[0] is "More than remain" | "A correction" { return true }
  [needed, expected] = figures.filter_map(text => text.replace(".", "").replace("%", "").to_int())
    else panic("the gauge gives two shares")
  needed >= 580 and needed - expected >= 60
}

fn Audit.check_question(self, race: Size) {
  asked = @question(race)
  choices = shown(@tab, ".choices button")
  if asked.is_wrong {
    expect choices == ["Retract the call"]
  } else if asked.is_weakened and asked.has_report {
    expect choices == ["Set it aside", "Keep it in", "Retract the call"]
  } else if asked.is_weakened {
    expect choices == ["Retract the call", "Stand by it"]
  } else if asked.has_report {
    expect choices == ["Set it aside", "Keep it in"]
  }

  is_sound = asked.is_weakened and not asked.has_report and @gauge_favors_call(race)
  expect @tab.is_visible("The figures still favor your call.") == is_sound
  if asked.is_weakened or asked.has_report {
    expect shown(@tab, ".urged") == [if is_sound { "Stand by it" } else { choices[0] }]
  }

  expect shown(@tab, ".prompt h3")[0].ends_with(" has weakened")
    == (asked.is_weakened and not asked.is_wrong)

  // The report that's named is the one that the buttons rule on.
  for id, batch in @script.races[race].count.batches {
    is_named = @tab.has_text(css(".prompt"), "{batch_name(batch)}: this report looks wrong")
    expect is_named == (not asked.is_wrong and @ledger.batch_to_rule_on(race) == id)
  }
}

// A toast comes when a call weakens, and when it becomes wrong, even if it had already weakened.
fn Audit.skip_and_check_toasts(edit self) {
  wait(5s)
  before: List<Question> = List.filled_by(15, race => @question(race))
  choose(@tab, "Skip ahead")
  @follow_clock()
  for race, was in before {
    now = @question(race)
    expect @tab.is_visible("Your call in {@name(race)} is wrong.")
      == (now.is_wrong and not was.is_wrong)
    expect @tab.is_visible("Your call in {@name(race)} has weakened.")
      == (now.is_weakened and not was.is_weakened and not now.is_wrong)
  }
}

// How a race stands against its call. The last two are where "certain" is easily said wrongly.
type Standing = uncalled | unsure | certain | certain_for_rival | certain_but_for_doubt

fn Audit.standing(self, race: Size) -> Standing {
  party = @calls[race] else return :uncalled
  if @ledger.certain_winner(race) is some(winner) {
    return if winner == party { :certain } else { :certain_for_rival }
  }

  lead = @ledger.votes(race, party) - @ledger.votes(race, party.rival())
  if lead > @ledger.out(race) { :certain_but_for_doubt } else { :unsure }
}

test "an editor who calls everything at once keeps every call, and is never misled" {
  set_time_limit(4m)
  var audit = Audit(22), seen = Set<(Size, Standing)>()
  audit.call_assembly()
  for race in 0..15 { audit.call_rashly(race) }
  while not audit.is_over() {
    choose(audit.tab, "Skip ahead")
    audit.follow_clock()
    for race in 0..15 {
      if seen.add((race, audit.standing(race))) {
        audit.call_rashly(race)
        audit.check()
      }
    }
  }

  audit.tab.reload()
  audit.check()
  for standing in [Standing.unsure, :certain, :certain_for_rival, :certain_but_for_doubt] {
    expect seen.any(((_, met)) => met == standing)
  }
}

test "an editor who puts off rulings is told of each weakened call, and asked rightly" {
  set_time_limit(4m)
  (night, is_wrong) = each((16, false), (65, true))
  var audit = Audit(night), seen = Set<(Size, Question)>()
  for race in 0..15 { audit.call_rashly(race) }
  while not audit.is_over() {
    audit.skip_and_check_toasts()
    for race in 0..15 {
      asked = audit.question(race)
      if asked.is_weakened and seen.add((race, asked)) {
        choose(audit.tab, "Open {audit.name(race)}")
        audit.check()
      }
    }
  }

  expect seen.any(((_, met)) => met == Question { is_weakened: true, is_wrong, has_report: true })
}

type Step =
  | skip_ahead
  | go_live
  | open
  | call_rashly
  | call_assembly
  | answer
  | set_aside_or_restore
  | step_down_queue
  | toggle_watch
  | cancel_new_night
  | reload

fn Audit.take(edit self, step: Step, edit rng: Rng) {
  match step {
    :skip_ahead => @tab.press("n")
    :go_live => if not @is_over() { run_for(@tab, rng.between(1, 60)) }
    :open => @tab.click("Open {@name(rng.below(15))}")
    :call_rashly => @call_rashly(rng.below(15))
    :call_assembly => @call_assembly()
    :answer => if rng.choice(shown(@tab, ".choices button")) is some(label) { @answer(label) }
    :set_aside_or_restore => @set_aside_or_restore(rng.below(12))
    :step_down_queue => @tab.press("j")
    :toggle_watch => @toggle_watch()
    :cancel_new_night => for label in ["New night", "Cancel"] { @tab.click(label) }
    :reload => @tab.reload()
  }

  wait(1s)
}

// A session takes seconds, so there are a few long ones in place of hundreds that are generated.
test "whatever the editor does, the page agrees with a plain model" {
  set_time_limit(4m)
  night = each(4, 11, 31, 37_491)
  var audit = Audit(night), rng = random.new(night)
  for _ in 0..6 {
    for step in rng.sample(Step.all, Step.all.size) {
      audit.take(step, edit rng)
      audit.check()
    }
  }
}
