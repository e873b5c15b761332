// A ruling that comes just after a batch's new report was meant for the one before.
import test_tabs { BrowserTab, css, wait }
import ./editor { choose, reload_from, save_elsewhere, shown, sit_down, stored_moves }
import ./night/ledger { Ledger }
import ./night/script { script_for }
import ./views/words { batch_name }

with test_tabs

// College Hill's early report is set aside, and its correction came this long ago.
fn after_correction(time: Duration) -> BrowserTab {
  tab = sit_down()
  for label in ["Set it aside", "Open Dunmarsh"] { choose(tab, label) }
  tab.click("Go live")
  wait(2s * 33 + time)
  expect shown(tab, ".clock time") == ["10:33 PM"]
  tab
}

test "a press that was meant to restore a slip doesn't set its correction aside" {
  tab = after_correction(150ms)
  tab.click("Set aside College Hill, early")
  expect shown(tab, ".aside").is_empty()
  expect shown(tab, ".batch .figures")[0] == "1,411 – 1,549"
  expect shown(tab, ".need .figure") == ["81.9%"]
}

test "the correction can be set aside a second later, and any other report at once" {
  (time, batch) = each((1s, "College Hill, early"), (150ms, "Northgate, early"))
  tab = after_correction(time)
  tab.click("Set aside {batch}")
  expect tab.is_visible("Restore {batch}") and tab.count(css(".aside")) == 1
}

// How a minute's reports reach the desk. At 5×, the next minute's come within the half second.
type Arrival = live | at_five_times | skip_ahead | another_tab

// `other_batch` is any that had a report already.
type Press = its_button | other_batch | first_choice | key

fn save_at(minute: Int, watched: Size) -> Text {
  `{"night":4,"moves":[],"minute":` + "{minute}" + `,"watch":{"race":` + "{watched}" + `}}`
}

// Opens the race a minute earlier, and returns at the instant that the minute's reports come.
fn bring_minute(tab: BrowserTab, race: Size, seat: Str, minute: Int, arrival: Arrival) {
  reload_from(tab, save_at(minute - 1, race))
  choose(tab, "Open {seat}")
  match arrival {
    :live => {
      tab.click("Go live")
      wait(2s)
    }
    :at_five_times => {
      for label in ["5×", "Go live"] { tab.click(label) }
      wait(400ms)
    }
    :skip_ahead => tab.click("Skip ahead")
    :another_tab => save_elsewhere(tab, save_at(minute, race))
  }
}

// In this race at 10:46 PM, one suspicious report replaces another, so the prompt doesn't change.
test "however a report comes, just the rulings on its batch are held up, for half a second" {
  set_time_limit(2m)
  (tab, script, race) = (sit_down(), script_for(4), 7)
  (seat, batches) = (script.races[race].seat.name, script.races[race].count.batches)
  reports = script.dispatches.filter(sent => sent.race == race)
  (arrival, delay) = (each(Arrival.all), each(450ms, 550ms))
  press = each(Press.all)
  var held_up = 0
  for sent in reports.filter(sent => sent.minute > 120) {
    bring_minute(tab, race, seat, sent.minute, arrival)
    wait(delay)
    now = if arrival == :at_five_times { sent.minute + 1 } else { sent.minute }
    var ledger = Ledger(script)
    ledger.run_until(now)
    batch = match press {
      :its_button => some(sent.batch)
      :other_batch => reports.first_where(other => other.batch != sent.batch)?.batch
      :first_choice | :key => ledger.batch_to_rule_on(race)
    }

    is_settling = tab.count(css(".settling")) == 1
    match press {
      :key => tab.press("k")
      :first_choice => tab.click(css(".choices button:first-child"))
      else => tab.click("Set aside {batch_name(batches[batch else panic("it has a report")])}")
    }

    since = if delay < 500ms { sent.minute } else { sent.minute + 1 }
    is_new = reports.any(other => other.batch == batch and since <= other.minute <= now)
    is_offered = batch is not none or press == :first_choice
    expect stored_moves(tab).size
      == if is_offered and not is_new and not is_settling { 1 } else { 0 }
    if is_new and not is_settling { held_up += 1 }
  }

  expect held_up > 0 or delay > 500ms or press == :other_batch
}
