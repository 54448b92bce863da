import test_tabs { css, open_tab, wait }

with test_tabs

test "the days roll past, except while the page is paused or hidden" {
  tab = open_tab("/")
  tab.set_frame_rate(4)
  expect tab.texts(css(".date > *")) == ["Spring, day 1", "Dawn prayers"]
  wait(27s)
  expect tab.texts(css(".date > *")) == ["Spring, day 2", "At work"]
  tab.click("Pause")
  wait(10s)
  tab.click("Play")
  tab.hide()
  wait(50s)
  tab.show()
  wait(1s)
  expect tab.texts(css(".date > *")) == ["Spring, day 2", "At work"]
}
