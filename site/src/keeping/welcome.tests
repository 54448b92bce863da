// The welcome lasts until the person plays on or leaves that year, however the page is opened
// again.
import test_tabs { BrowserTab, css, wait }
import ../helpers {
  ask_to_begin, date, kept_save, leave_behind, look_back, move_hugo, open, scene, scene_on_return,
  watch, welcome,
}

with test_tabs

test "the welcome's first button carries on with the year" {
  set_time_limit(120s)
  leave_behind("1-2000-20c0")
  tab = open("/")
  expect tab.texts(css(".welcome button")) == ["Carry on", "Begin a new one"]
  tab.click("Carry on")
  wait(5s)
  expect not tab.is_visible(welcome) and scene(tab)[..2] == ["Summer, day 2", "The bell calls"]
  expect scene_on_return() == scene(tab)
}

test "someone who comes back is offered a new year, which asks first" {
  set_time_limit(4m)
  left = each("1-2000-20c0", "1-6720-20c0")
  leave_behind(left)
  tab = open("/")
  tab.click("Begin a new one")
  tab.click("Keep this one")
  expect tab.is_visible(welcome) and kept_save(tab) == left
  tab.click("Begin a new one")
  tab.click("Begin again")
  expect not tab.is_visible(welcome) and tab.is_visible("Pause")
  expect scene(tab)[0] == "Spring, day 1" and scene_on_return() == scene(tab)
}

test "the welcome fits a phone and a laptop, and goes once the year plays on" {
  set_time_limit(120s)
  leave_behind("1-2000")
  tab = open("/")
  expect not tab.overflows_horizontally(css("html"))
  tab.resize(1280, 650)
  names = tab.bounding_box(css(".choir"))
  expect tab.is_visible(welcome) and names.y + names.height <= 650.0
  watch(tab, 500ms)
  expect not tab.is_visible(welcome)
}

test "a reload leaves the year that was left paused, with its welcome, until it's carried on" {
  set_time_limit(120s)
  leave_behind("5-1930-20c1")
  tab = open("/")
  tab.reload()
  tab.reload()
  wait(20s)
  expect date(tab) == ["Summer, day 2", "Dawn prayers"] and tab.is_visible("Play")
  expect tab.is_visible(welcome) and kept_save(tab) == "5-1930-20c1"
  tab.click("Carry on")
  tab.reload()
  expect not tab.is_visible(welcome) and tab.is_visible("Pause")
}

table Step          | ends_welcome: Bool {
  order             | false
  hum               | false
  look_back         | false
  decline_new_year  | false
  decline_link      | false
  smudged_link      | false
  play_in_other_tab | false
  play              | true
  pace              | true
  begin             | true
  open_link         | true
  live_again        | true
}

fn take_step(tab: BrowserTab, step: Step) {
  match step {
    :order => move_hugo(tab)
    :hum => tab.click("Hum it so far")
    :look_back => look_back(tab, "Spring, day 1")
    :decline_new_year | :begin => {
      ask_to_begin(tab)
      tab.click(if step == :begin { "Begin again" } else { "Keep this one" })
    }
    :decline_link | :open_link => {
      tab.visit("/?year=2-300")
      tab.click(if step == :open_link { "Open the link" } else { "Keep this one" })
    }
    :smudged_link => tab.visit("/?year=x")
    :play_in_other_tab => tab.store(:local, "year", "1-900")
    :play => tab.click("Play")
    :pace => tab.click("Trot")
    :live_again => {
      look_back(tab, "Spring, day 1")
      tab.click("Live it again from here")
      tab.click("Live it again")
    }
  }
}

test "whatever is done, the welcome comes back until the year is played on or left, and not after" {
  set_time_limit(120s)
  step = each(Step.all)
  leave_behind("1-500")
  tab = open("/")
  tab.visit("/?later")
  take_step(tab, step)
  for is_reload in [true, false] {
    if is_reload { tab.reload() } else { tab.back() }
    before = scene(tab)
    expect tab.is_visible(welcome) == not step.ends_welcome
    if step.ends_welcome { continue }
    wait(3s)
    expect tab.is_visible("Play") and scene(tab) == before and before[0] == "Spring, day 3"
  }
}
