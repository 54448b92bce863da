// A tab whose year has fallen behind the kept one, or parted from it.
import test_tabs { BrowserTab, becomes_true, css, wait }
import ./helpers { date, look_back }
import ./tabs { leave_behind, move_hugo, open, scene, scene_on_return }

with test_tabs

const yes = "Play this one"
const no = "Keep the other"

fn kept(tab: BrowserTab) -> Text? { tab.stored(:local, "year") }

fn is_asked_about(tab: BrowserTab, day: Str) -> Bool {
  tab.has_text(css("dialog", showing: yes), "Your other year, at {day}, would be lost")
}

fn is_unasked(tab: BrowserTab) -> Bool { tab.count(css("dialog")) == 0 }

test "a tab that was left playing pauses once another has got further, and asks before it plays" {
  set_time_limit(4m)
  first = open("/")
  wait(2s)
  first.hide()
  second = open("/")
  second.click("Hurry")
  expect becomes_true(1m, () => second.is_visible("Spring, day 4"))
  (left, saved) = (scene(second), kept(second))
  second.close()

  first.show()
  wait(10s)
  expect date(first) == ["Spring, day 1", "Dawn prayers"] and first.is_visible("Play")
  expect is_unasked(first) and scene_on_return() == left
  first.click("Play")
  expect is_asked_about(first, "Spring, day 4")
  first.click(no)
  wait(10s)
  expect date(first)[1] == "Dawn prayers" and first.is_visible("Play") and kept(first) == saved

  first.click("Play")
  first.click(yes)
  wait(5s)
  expect date(first) == ["Spring, day 1", "Off to work"] and scene_on_return() == scene(first)
}

test "a tab plays on unasked if another was opened and closed without playing" {
  set_time_limit(120s)
  first = open("/")
  wait(2s)
  first.hide()
  open("/").close()
  first.show()
  wait(5s)
  expect date(first)[1] == "Off to work" and first.is_visible("Pause") and is_unasked(first)
  expect scene_on_return() == scene(first)
}

test "an old tab asks before it replaces a finished carol, but hums and looks back unasked" {
  set_time_limit(4m)
  leave_behind("5-6690")
  (old_tab, finisher) = (open("/"), open("/"))
  finisher.click("Carry on")
  expect becomes_true(10s, () => finisher.is_visible("The feast"))
  before = scene(old_tab)

  old_tab.click("Carry on")
  expect is_asked_about(old_tab, "Midwinter")
  old_tab.click(no)
  move_hugo(old_tab)
  expect is_asked_about(old_tab, "Midwinter")
  old_tab.click(no)
  old_tab.click("Leave him be")
  expect scene(old_tab) == before

  old_tab.click("Hum it so far")
  wait(1s)
  expect old_tab.is_visible("Stop humming") and is_unasked(old_tab)
  look_back(old_tab, "Winter, day 6")
  old_tab.click("Pause")
  old_tab.click("Play")
  old_tab.click("Hurry")
  expect becomes_true(20s, () => not old_tab.is_visible("Back to today"))
  expect is_unasked(old_tab) and scene(old_tab) == before and kept(old_tab) == "5-6720"
}

test "singing a finished carol asks nothing, and leaves a new year kept" {
  set_time_limit(4m)
  leave_behind("5-6720")
  (singer, other) = (open("/"), open("/"))
  other.click("Begin a new one")
  other.click("Begin again")
  begun = scene(other)
  other.close()
  singer.click(each("Sing it aloud", "Carry on", "Play"))
  wait(3s)
  expect is_unasked(singer) and singer.is_visible("Pause")
  expect begun[0] == "Spring, day 1" and scene_on_return() == begun
}
