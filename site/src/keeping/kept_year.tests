// The browser keeps one year of the person's own. Links, singing, humming and looking back leave it
// alone, and a new year asks first. old_tabs.tests has playing on, and living_again.tests its own.
import random
import test_tabs { BrowserTab, becomes_true, css, wait }
import ../helpers {
  ask_to_begin, is_unasked, kept_save, leave_behind, look_back, move_hugo, open, open_old_tab,
  pause, scene, scene_on_return, watch, year_of,
}

with test_tabs

type Step = open_page | open_link | watch | glance | order | begin | reload | bad_link | close

fn has_all_of(now: Text?, before: Text?) -> Bool {
  (year, saved) = (year_of(now else ""), year_of(before else ""))
  year.seed == saved.seed
    and year.tick >= saved.tick
    and year.carol().starts_with(saved.carol())
    and year.orders.starts_with(saved.orders)
}

test "whatever is done in several tabs, each has its own year, and only a yes loses the kept one" {
  set_time_limit(10m)
  var rng = random.new(each(0..3)), steps = Step.all[..] + Step.all
  rng.shuffle(edit steps)

  // Each tab is listed with whether its year is the person's own.
  var tabs: List<(BrowserTab, Bool)> = [(open("/"), true), (open("/?year=1-300"), false)]
  for (tab, _) in tabs { pause(tab) }
  var kept = scene(tabs[0].0)
  for step in steps {
    if step == :open_page { tabs.push((open("/"), true)) }
    if step == :open_link { tabs.push((open("/?year=2-900"), false)) }
    at = if step is :open_page | :open_link { tabs.size - 1 } else { rng.below(tabs.size) }
    (tab, was_own) = tabs.remove(at)
    (before, others) = (scene(tab), tabs.map(other => scene(other.0)))
    saved = kept_save(tab)
    match step {
      :watch | :glance => tab.click("Play")
      :order => move_hugo(tab)
      :begin => {
        ask_to_begin(tab)
        tab.click("Begin again")
      }
      :reload | :bad_link => {
        if step == :reload { tab.reload() } else { tab.visit("/?year=x") }
        expect scene(tab) == before
      }
      :open_page | :open_link | :close => {}
    }

    is_asked = tab.is_visible("Play this one")
    expect not is_asked or (was_own and step is :watch | :glance | :order)
    is_declined = is_asked and rng.chance(0.5)
    if is_asked {
      tab.click(if is_declined { "Keep the other" } else { "Play this one" })
    }

    if is_declined and step == :order { tab.click("Leave him be") }

    // This also gives a year that plays by itself the chance to take the kept year's place.
    wait(if step == :watch { 6s } else { 750ms })
    pause(tab)
    is_own = was_own or step == :begin
    if is_declined {
      expect scene(tab) == before and kept_save(tab) == saved
    } else if is_own and (before == kept or step is :watch | :glance | :order | :begin) {
      kept = scene(tab)
    }

    expect is_asked or step == :begin or has_all_of(kept_save(tab), saved)
    expect tabs.map(other => scene(other.0)) == others
    if step == :close and not tabs.is_empty() { tab.close() } else { tabs.push((tab, is_own)) }
    expect scene_on_return() == kept
  }
}

test "of two tabs, the one that had the last yes is kept, whichever is closed last" {
  set_time_limit(4m)
  first = open("/")
  pause(first)
  second = open("/")
  ask_to_begin(second)
  second.click("Begin again")
  pause(second)
  for tab in [first, second] {
    tab.click("Play")
    tab.click("Play this one")
    watch(tab, 25s)
  }

  (in_first, in_second) = (scene(first), scene(second))
  expect in_first != in_second

  reloaded = each(first, second)
  reloaded.reload()
  expect (scene(first), scene(second)) == (in_first, in_second)
  second.close()
  wait(10s)
  first.close()
  expect scene_on_return() == in_second
}

test "a finished year opens at its feast, and singing it is only kept if no other year is" {
  set_time_limit(4m)
  leave_behind("77-6715-20c0")
  feast = open("/")
  feast.click("Play")
  wait(45s)
  expect scene_on_return()[..3] == ["Midwinter", "The feast", "Edmund shook the buds of May,"]

  other = open("/")
  other.click("Another year")
  other.click("Begin again")
  other.close()
  wait(1s)
  expect scene_on_return()[0] == "Spring, day 1"
  feast.click("Sing it aloud")
  wait(1s)
  expect scene_on_return()[0] == "Spring, day 1"
  feast.store(:local, "year", none)
  feast.click("Sing it again")
  expect scene_on_return()[0] == "Midwinter"
}

test "a link that's opened over the tab's own year leaves that kept, even after a reload" {
  set_time_limit(4m)
  leave_behind("1-2000-20c0")
  tab = open("/")
  tab.visit("/?year=1-300")
  tab.click("Open the link")
  expect tab.is_visible("Pause")
  tab.reload()
  move_hugo(tab)
  wait(6s)
  expect (scene(tab)[0], scene_on_return()[0]) == ("Spring, day 2", "Summer, day 2")
}

test "a friend's link leaves the kept year alone, and the question before a new year names it" {
  set_time_limit(4m)
  leave_behind("5-1930-20c1-30m70")
  own = scene_on_return()
  tab = open("/?year=1-6720")
  expect tab.is_visible("The feast") and tab.count(css("dialog")) == 0
  wait(10s)
  tab.click("Another year")
  expect tab.has_text(css("dialog"), "Your own year, at Summer, day 2, would be lost")
  tab.click("Keep this one")
  tab.close()
  expect own[0] == "Summer, day 2" and scene_on_return() == own
}

test "if another tab changes the kept year behind the question, it's asked again" {
  set_time_limit(120s)
  tab = open("/")
  ask_to_begin(tab)
  tab.store(:local, "year", "2-4000")
  tab.click("Begin again")
  wait(1s)
  expect tab.has_text(css("dialog"), "Your other year, at Autumn, day 3, would be lost")
  expect kept_save(tab) == "2-4000"
  tab.store(:local, "year", "2-4000-4000c1")
  tab.click("Begin again")
  wait(1s)
  expect kept_save(tab) == "2-4000-4000c1"
  tab.click("Begin again")
  expect scene_on_return()[0] == "Spring, day 1"
}

test "humming and looking back don't take the kept year's place, even by catching up to a feast" {
  set_time_limit(4m)
  (own, last_day) = each(("77-470", "Spring, day 2"), ("77-6720", "Winter, day 7"))
  leave_behind(own)
  tab = open("/")
  tab.store(:local, "year", "2-1000")
  if own == "77-470" { tab.click("Hum it so far") }
  wait(2s)
  look_back(tab, last_day)
  tab.click("Hurry")
  expect becomes_true(10s, () => not tab.is_visible("Back to today"))
  wait(2s)
  expect kept_save(tab) == "2-1000" and tab.stored(:session, "year") == own
  for label in if own == "77-470" { ["Play", "Play this one"][..] } else { ["Sing it aloud"][..] } {
    tab.click(label)
  }

  wait(500ms)
  expect kept_save(tab)
    == if own == "77-470" { tab.stored(:session, "year") } else { some("2-1000") }
}

test "singing a finished carol asks nothing, and leaves a new year kept" {
  set_time_limit(4m)
  leave_behind("5-6720")
  (singer, other) = (open("/"), open("/"))
  other.click("Begin a new one")
  other.click("Begin again")
  begun = scene(other)
  other.close()
  singer.click(each("Sing it aloud", "Carry on", "Play"))
  wait(3s)
  expect is_unasked(singer) and singer.is_visible("Pause")
  expect begun[0] == "Spring, day 1" and scene_on_return() == begun
}

test "singing leaves alone a year that's being lived again" {
  set_time_limit(120s)
  tab = open_old_tab("77-6720", "77-480")
  tab.click("Sing it aloud")
  wait(2s)
  expect is_unasked(tab) and kept_save(tab) == "77-480"
}
