// The page opens on what was saved, even by an older page, or says that it can't.
import test_tabs { BrowserTab, becomes_true, css, open_blank_tab, wait }
import ../helpers {
  chronicle, kept_save, leave_behind, move_hugo, open, scene, scene_on_return, watch, welcome,
}

with test_tabs

test "a year outlasts its tab, with its seating, its notes and its orders, and opens paused" {
  set_time_limit(4m)
  tab = open("/")
  expect scene(tab)[..2] == ["Spring, day 1", "Dawn prayers"]
  expect not tab.is_visible(welcome)
  tab.click("Bruno")
  tab.click("Offer a sip of well water")
  move_hugo(tab)
  tab.click("Hurry")
  expect becomes_true(1m, () => tab.is_visible("Summer, day 2"))
  (left, told) = (scene(tab), chronicle(tab))
  tab.close()

  again = open("/")
  wait(10s)
  expect scene(again) == left and again.is_visible(welcome)
  expect again.is_visible("Play") and chronicle(again) == told
  expect told.has("Agnes the goose is sent to Brother Bruno.")
  expect told.any(line => line.starts_with("Brother Hugo is given stall"))
  expect told.count(line => line.starts_with("The day's note")) == 8
}

test "if the kept year can't be read, the page says so and begins at dawn" {
  set_time_limit(120s)
  kept: Text? = each(none, "", "1-6721", "1-300-900m7")
  if kept is some(text) { leave_behind(text) }
  tab = open("/")
  expect scene(tab)[..2] == ["Spring, day 1", "Dawn prayers"]
  expect tab.is_visible("Pause") and not tab.is_visible(welcome)
  expect tab.is_visible("The year that this browser kept can't be read, so here is a new one.")
    == (kept is not none)
}

test "a year that an older page saved in a tab opens, and a yes keeps it unless it may be a link's" {
  set_time_limit(4m)
  (saved, shown, kept) =
    each(("1-300-20c0", "Spring, day 2", "Spring, day 2"), ("1-6720", "Midwinter", "Summer, day 2"))
  leave_behind("2-2000")
  tab = open_blank_tab()
  tab.store(:session, "year", saved)
  tab.visit("/")
  tab.set_frame_rate(4)
  if saved == "1-300-20c0" {
    tab.click("Play")
    tab.click("Play this one")
  }

  watch(tab, 1s)
  expect (scene(tab)[0], scene_on_return()[0]) == (shown, kept)
}

// Opens a tab that has Spring, day 4 of year 77, in a browser that has kept another year. The keys
// are spelled out, since people's browsers already hold them.
fn open_on_saves(own_seed: Str, welcome_save: Text? = none) -> BrowserTab {
  tab = open_blank_tab()
  tab.store(:local, "year", "5-1930-20c1")
  tab.store(:session, "year", "77-800")
  tab.store(:session, "own seed", own_seed)
  tab.store(:session, "welcome", welcome_save)
  tab.resize(320, 700)
  tab.visit("/")
  tab.set_frame_rate(4)
  tab
}

test "a tab's save of one's own year opens paused, with any welcome, and asks before it plays" {
  set_time_limit(120s)
  welcome_save: Text? = each(none, "yes")
  tab = open_on_saves("77", welcome_save: welcome_save)
  wait(5s)
  expect scene(tab)[..2] == ["Spring, day 4", "At work"]
  expect tab.is_visible(welcome) == (welcome_save is not none)
  tab.click("Play")
  expect tab.is_visible("Play this year in place of the other?")
  expect tab.has_text(css("dialog"), "Your other year, at Summer, day 2, would be lost")
}

test "a tab's save of a link's year plays unasked, and leaves the kept year alone" {
  set_time_limit(120s)
  tab = open_on_saves("")
  wait(5s)
  expect scene(tab)[..2] == ["Spring, day 4", "The bell calls"] and tab.count(css("dialog")) == 0
  expect kept_save(tab) == "5-1930-20c1"
}
