import test_tabs { css, open_tab, wait }

with test_tabs

test "the clock runs only while the desk is live, at the chosen speed" {
  tab = open_tab("/")
  wait(10s)
  expect tab.texts(css(".clock > *")) == ["10:00 PM", "Paused"]
  tab.click("Go live")
  wait(10s)
  expect tab.texts(css(".clock > *")) == ["10:05 PM", "Live"]
  tab.click("5×")
  wait(4s)
  tab.click("Pause")
  wait(10s)
  expect tab.texts(css(".clock > *")) == ["10:15 PM", "Paused"]
}

test "left alone, every race ends certain and none is called" {
  tab = open_tab("/")
  tab.click("Go live")
  wait(10m)
  expect tab.texts(css(".clock > *")) == ["12:52 AM", "Final"]
  expect tab.count(css(".hexagon small", text: "Certain")) == 15
}
