// A ruling that comes just after a batch's new report was meant for the one before.
import test_tabs { BrowserTab, css, wait }
import ./editor { choose, shown, sit_down }

with test_tabs

// College Hill's early report is set aside, and its correction came this long ago.
fn after_correction(time: Duration) -> BrowserTab {
  tab = sit_down()
  for label in ["Set it aside", "Open Dunmarsh"] { choose(tab, label) }
  tab.click("Go live")
  wait(2s * 33 + time)
  expect shown(tab, ".clock time") == ["10:33 PM"]
  tab
}

test "a press that was meant to restore a slip doesn't set its correction aside" {
  tab = after_correction(150ms)
  tab.click("Set aside College Hill, early")
  expect shown(tab, ".aside").is_empty()
  expect shown(tab, ".batch .figures")[0] == "1,411 – 1,549"
  expect shown(tab, ".need .figure") == ["81.9%"]
}

test "the correction can be set aside a second later, and any other report at once" {
  (time, batch) = each((1s, "College Hill, early"), (150ms, "Northgate, early"))
  tab = after_correction(time)
  tab.click("Set aside {batch}")
  expect tab.is_visible("Restore {batch}") and tab.count(css(".aside")) == 1
}
