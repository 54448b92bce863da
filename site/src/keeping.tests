import test_tabs { BrowserTab, becomes_true, css, open_blank_tab, wait }

with test_tabs

// This doesn't ask for reduced motion, so the page decides whether to play. A small window is
// quicker to paint.
fn open(address: Str) -> BrowserTab {
  tab = open_blank_tab()
  tab.resize(320, 700)
  tab.visit(address)
  tab.set_frame_rate(4)
  tab
}

// The day, the hour and the seating are enough to tell these tests' years apart.
fn scene(tab: BrowserTab) -> List<Text> { tab.texts(css(".date > *, .choir .name, .verse span")) }

fn chronicle(tab: BrowserTab) -> List<Text> {
  tab.click("Chronicle")
  lines = tab.texts(css(".days li"))
  tab.click("Close the book")
  lines
}

test "a year outlasts its tab, with its seating, its notes and its orders, and opens paused" {
  set_time_limit(4m)
  tab = open("/")
  expect scene(tab)[..2] == ["Spring, day 1", "Dawn prayers"]
  tab.click("Bruno")
  tab.click("Offer a sip of well water")
  tab.click("Hugo")
  tab.click(css(".stalls > :nth-child(1 of :enabled)"))
  tab.click("Hurry")
  expect becomes_true(1m, () => tab.is_visible("Summer, day 2"))
  (left, told) = (scene(tab), chronicle(tab))
  tab.close()

  again = open("/")
  wait(10s)
  expect scene(again) == left
  expect again.is_visible("Play") and chronicle(again) == told
  expect told.has("Agnes the goose is sent to Brother Bruno.")
  expect told.any(line => line.starts_with("Brother Hugo is given stall"))
  expect told.count(line => line.starts_with("The day's note")) == 8
}
