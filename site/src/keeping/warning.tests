// If the browser won't keep the year, the page warns once, and plays on.
import test_tabs { BrowserTab, css, open_blank_tab, wait }
import ../helpers {
  ask_to_begin, date, is_unasked, kept_save, leave_behind, move_hugo, open, open_paused, scene,
  scene_on_return, watch,
}

with test_tabs

test "if the browser won't keep the year, the page says so, once" {
  tab = open_paused("1-300")
  tab.set_storage_full(true)
  tab.click("Trot")
  wait(4s)
  expect tab.screen().split_text("This browser won't keep the year").list().size == 2
}

fn warnings(tab: BrowserTab) -> Int {
  tab.screen().lines().count(line => line.contains("won't keep"))
}

test "a browser that keeps nothing gets one warning that the year will be lost, and plays on" {
  set_time_limit(120s)
  tab = open_blank_tab()
  tab.set_storage_full(true)
  tab.visit("/")
  tab.set_frame_rate(4)
  wait(6s)
  expect warnings(tab) == 1
  expect tab.has_text(css("body"), "so a reload or closing this tab will lose it.")
  tab.click("OK")
  wait(6s)
  expect warnings(tab) == 0 and tab.is_visible("At work")
}

test "a browser that has filled up gets one warning, and only loses what that says" {
  set_time_limit(120s)
  leave_behind("1-2000")
  tab = open_blank_tab()
  tab.set_storage_full(true)
  tab.visit("/")
  tab.set_frame_rate(4)
  saved = scene(tab)
  tab.click("Hurry")
  watch(tab, 1s)
  expect warnings(tab) == 1
  expect tab.has_text(css("body"), "closing this tab will lose everything since its last save.")
  expect scene(tab) != saved and scene_on_return() == saved
}

test "a new year plays on unasked, though the browser won't put it in the kept year's place" {
  set_time_limit(120s)
  leave_behind("1-2000")
  tab = open("/")
  tab.set_storage_full(true)
  ask_to_begin(tab)
  tab.click("Begin again")
  wait(6s)
  tab.click("Pause")
  move_hugo(tab)
  tab.click("Play")
  expect is_unasked(tab)
    and date(tab) == ["Spring, day 1", "Off to work"]
    and kept_save(tab) == "1-2000"
}
