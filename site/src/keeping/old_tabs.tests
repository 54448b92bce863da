// A tab whose year has fallen behind the kept one, or parted from it, pauses and asks.
import test_tabs { BrowserTab, becomes_true, css, wait }
import ../helpers {
  ask_to_begin, date, is_unasked, kept_save, leave_behind, look_back, move_hugo, open, open_old_tab,
  scene, scene_on_return,
}

with test_tabs

const yes = "Play this one"
const no = "Keep the other"

fn is_asked_about(tab: BrowserTab, day: Str) -> Bool {
  tab.has_text(css("dialog", showing: yes), "Your other year, at {day}, would be lost")
}

test "a tab that was left playing pauses once another has got further, and asks before it plays" {
  set_time_limit(4m)
  first = open("/")
  wait(2s)
  first.hide()
  second = open("/")
  second.click("Hurry")
  expect becomes_true(1m, () => second.is_visible("Spring, day 4"))
  (left, saved) = (scene(second), kept_save(second))
  second.close()

  first.show()
  wait(10s)
  expect date(first) == ["Spring, day 1", "Dawn prayers"] and first.is_visible("Play")
  expect is_unasked(first) and scene_on_return() == left
  first.click("Play")
  expect is_asked_about(first, "Spring, day 4")
  first.click(no)
  wait(10s)
  expect date(first)[1] == "Dawn prayers" and first.is_visible("Play") and kept_save(first) == saved

  first.click("Play")
  first.click(yes)
  wait(5s)
  expect date(first) == ["Spring, day 1", "Off to work"] and scene_on_return() == scene(first)
}

test "of two tabs on the screen at once, the one whose year isn't kept pauses, and stays so" {
  set_time_limit(4m)
  (first, second) = (open("/"), open("/"))
  ask_to_begin(second)
  second.click("Begin again")
  wait(1s)
  expect first.is_visible("Play") and second.is_visible("Pause")
  first.hide()
  wait(1s)
  left = scene(second)
  expect scene_on_return() == left
  first.show()
  second.close()
  wait(1s)
  expect scene_on_return() == left and scene(first) != left
}

test "a tab plays on unasked if another was opened and closed without playing" {
  set_time_limit(120s)
  first = open("/")
  wait(2s)
  first.hide()
  open("/").close()
  first.show()
  wait(5s)
  expect date(first)[1] == "Off to work" and first.is_visible("Pause") and is_unasked(first)
  expect scene_on_return() == scene(first)
}

test "an old tab asks before it replaces a finished carol, but hums and looks back unasked" {
  set_time_limit(4m)
  leave_behind("5-6690")
  (old_tab, finisher) = (open("/"), open("/"))
  finisher.click("Carry on")
  expect becomes_true(10s, () => finisher.is_visible("The feast"))
  before = scene(old_tab)

  old_tab.click("Carry on")
  expect is_asked_about(old_tab, "Midwinter")
  old_tab.click(no)
  move_hugo(old_tab)
  expect is_asked_about(old_tab, "Midwinter")
  old_tab.click(no)
  old_tab.click("Leave him be")
  expect scene(old_tab) == before

  old_tab.click("Hum it so far")
  wait(1s)
  expect old_tab.is_visible("Stop humming") and is_unasked(old_tab)
  look_back(old_tab, "Winter, day 6")
  old_tab.click("Pause")
  old_tab.click("Play")
  old_tab.click("Hurry")
  expect becomes_true(20s, () => not old_tab.is_visible("Back to today"))
  expect is_unasked(old_tab) and scene(old_tab) == before and kept_save(old_tab) == "5-6720"
}

test "a pace, or an order of any kind, waits for a yes, and is then carried out" {
  set_time_limit(120s)
  (button, after_yes) = each(
    ("Trot", "77-150"),
    ("Offer a sip of well water", "77-150-150c7"),
    ("Let him have it next", "77-150-150v7"),
    ("Stall 1, where Godric sits", "77-150-150m70"),
  )

  tab = open_old_tab("77-150", "77-800")
  if button != "Trot" { tab.click("Hugo") }
  before = tab.screen()
  tab.click(button)
  expect is_asked_about(tab, "Spring, day 4")
    and not tab.overflows_horizontally(css("html, dialog"))
  tab.click(no)
  wait(1s)
  expect tab.screen() == before and kept_save(tab) == "77-800"

  tab.click(button)
  tab.click(yes)
  expect kept_save(tab) == after_yes and is_unasked(tab)
  expect tab.is_visible("Pause") == (button == "Trot")
  expect (tab.attribute("Trot", "aria-pressed") == "true") == (button == "Trot")
}

test "each kind of order for each brother reaches the year as it was given, asked about or not" {
  set_time_limit(4m)
  is_asked = each(false, true)

  // The goose has the hiccup here, so any brother can volunteer.
  var expected = "77-150-20c0"
  tab = open_old_tab(expected, expected)
  for i, name in ["Anselm", "Bruno", "Cuthbert", "Dunstan", "Edmund", "Felix", "Godric", "Hugo"] {
    for (button, spelling) in [
      ("dialog .offer", "c{i}"),
      ("dialog .volunteer", "v{i}"),
      (".stalls > :first-child", "m{i}0"),
    ] {
      if is_asked { tab.store(:local, "year", "5-800") }
      tab.click(name)
      tab.click(css(button))
      if is_asked { tab.click(yes) }
      expected.add("-150{spelling}")
      expect kept_save(tab) == expected
    }
  }
}

test "a name that's dragged waits for a yes too" {
  set_time_limit(120s)
  tab = open_old_tab("77-150", "77-800")
  before = scene(tab)
  for answer in [no, yes] {
    tab.drag(css(".choir > li:nth-child(2) .sortable-handle"), css(".choir > li:first-child"))
    tab.click(answer)
    wait(1s)
    expect (scene(tab) == before, kept_save(tab) == "77-800") == (answer == no, answer == no)
  }
}

test "it's asked again if the kept year changes at all, and the first yes no longer counts" {
  set_time_limit(120s)
  tab = open_old_tab("77-150", "77-800")
  tab.click("Play")
  for (other, day) in [("77-800-800c1", "Spring, day 4"), ("77-6720", "Midwinter")] {
    tab.store(:local, "year", other)
    tab.click(yes)
    wait(1s)
    expect is_asked_about(tab, day) and kept_save(tab) == other
  }

  tab.click(no)
  tab.store(:local, "year", "77-800")
  tab.click("Play")
  expect is_asked_about(tab, "Spring, day 4")

  // Nor does a yes count twice, if that year comes back.
  tab.click(yes)
  wait(1s)
  tab.store(:local, "year", "77-800")
  wait(1s)
  expect tab.is_visible("Play") and kept_save(tab) == "77-800"
}

test "only an earlier moment, or a kept year that can't be read, is replaced unasked" {
  set_time_limit(120s)
  (other, is_replaced) = each(
    ("77-100-20c0", true),
    ("77-20", true),
    ("77-x", true),
    ("77-21", false),
    ("77-151-20c0", false),
    ("77-150-20c0-150v7", false),
    ("78-10", false),
  )

  tab = open_old_tab("77-150-20c0", other)
  tab.click("Play")
  expect is_unasked(tab) == is_replaced
  expect kept_save(tab) == if is_replaced { "77-150-20c0" } else { other }
}
