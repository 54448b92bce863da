// The browser's Back and Forward buttons, which wake a page just as it was left.
import test_tabs { BrowserTab, becomes_true, css, wait }
import ../helpers {
  ask_to_begin, chronicle, date, kept_save, leave_behind, look_back, move_hugo, open, pause, scene,
  watch,
}

with test_tabs

fn has_hugos_year(tab: BrowserTab) -> Bool {
  date(tab)[0] == "Spring, day 4" and chronicle(tab).has("Brother Hugo volunteers to have it next.")
}

test "Back and Forward show the year as it was played on a later page, and leave it kept" {
  set_time_limit(4m)
  addresses: List<Text> = each(["/?year=5-6720"], ["/?elsewhere", "/"])
  tab = open("/")
  wait(2s)
  for address in addresses { tab.visit(address) }
  if addresses.size == 1 { tab.click("Keep this one") }
  tab.click("Hugo")
  tab.click("Let him have it next")
  tab.click("Hurry")
  expect becomes_true(1m, () => tab.is_visible("Spring, day 4"))

  for _ in addresses { tab.back() }
  wait(2s)
  expect has_hugos_year(tab)
  tab.forward()
  tab.reload()
  expect has_hugos_year(tab)
  tab.close()
  expect has_hugos_year(open("/"))
}

type Change = watch | order | begin | open_link | live_again
type LeftOpen = card | book | question | look_back | humming

fn make(tab: BrowserTab, change: Change) {
  match change {
    :watch => watch(tab, 3s)
    :order => move_hugo(tab)
    :begin => {
      ask_to_begin(tab)
      tab.click("Begin again")
    }
    :open_link => tab.click("Open the link")
    :live_again => {
      look_back(tab, "Spring, day 2")
      tab.click("Live it again from here")
      tab.click("Live it again")
    }
  }

  pause(tab)
}

fn leave_open(tab: BrowserTab, thing: LeftOpen) {
  match thing {
    :card => tab.click("Bruno")
    :book => tab.click("Chronicle")
    :question => ask_to_begin(tab)
    :look_back => look_back(tab, "Spring, day 1")
    :humming => tab.click("Hum it so far")
  }
}

fn saves(tab: BrowserTab) -> List<Text?> {
  [tab.stored(:session, "year"), tab.stored(:session, "own seed"), kept_save(tab)]
}

test "whatever has changed since a page was left, it wakes on the tab's year, and saves no other" {
  set_time_limit(6m)
  (change, thing) = (each(Change.all), each(LeftOpen.all))
  leave_behind("1-500")
  tab = open("/")
  tab.click("Carry on")

  // With this a page opens paused, so its saves have no reason to change.
  tab.set_reduced_motion(true)
  leave_open(tab, thing)
  tab.visit(if change == :open_link { "/?year=1-500-20c0" } else { "/?later" })
  make(tab, change)

  // Each page is given a change of its own, so that the next one to wake is out of date too.
  for is_back in [true, false] {
    (seen, saved) = (scene(tab), saves(tab))
    if is_back { tab.back() } else { tab.forward() }
    wait(500ms)
    expect scene(tab) == seen and saves(tab) == saved and tab.count(css("dialog")) == 0
    expect not tab.is_visible("Back to today") and not tab.is_visible("Stop humming")
    make(tab, :order)
    expect (kept_save(tab) == saved[2]) == (change == :open_link)
  }
}

test "a page that's woken though the tab's save has changed shows that, and doesn't save over it" {
  set_time_limit(120s)
  tab = open("/?year=1-300")
  tab.set_reduced_motion(true)
  tab.visit("/?later")
  tab.store(:session, "year", "1-900-20c0", is_heard: false)
  tab.back()
  wait(6s)
  expect date(tab)[0] == "Spring, day 4" and tab.stored(:session, "year") == "1-900-20c0"
}

test "a page wakes as it was left if the tab's year hasn't changed, or couldn't be saved" {
  set_time_limit(120s)
  tab = open("/?year=1-300")
  tab.set_storage_full(each(false, true))
  watch(tab, 6s)
  seen = scene(tab)
  tab.visit("/?later")
  tab.back()
  expect scene(tab) == seen and seen[1] == "The bell calls" and tab.is_visible("Play")
}
