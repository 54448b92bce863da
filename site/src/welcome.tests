// The welcome lasts until the person plays on or leaves that year, however the page is opened
// again.
import test_tabs { wait }
import ./helpers { date }
import ./tabs { leave_behind, open, welcome }

with test_tabs

test "a reload leaves the year that was left paused, with its welcome, until it's carried on" {
  set_time_limit(120s)
  leave_behind("5-1930-20c1")
  tab = open("/")
  tab.reload()
  tab.reload()
  wait(20s)
  expect date(tab) == ["Summer, day 2", "Dawn prayers"] and tab.is_visible("Play")
  expect tab.is_visible(welcome) and tab.stored(:local, "year") == "5-1930-20c1"
  tab.click("Carry on")
  tab.reload()
  expect not tab.is_visible(welcome) and tab.is_visible("Pause")
}
