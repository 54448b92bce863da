import random
import test_tabs { BrowserTab, becomes_true, css, open_blank_tab, wait }
import ./helpers {
  ask_to_begin, chronicle, leave_behind, look_back, move_hugo, open, pause, scene, scene_on_return,
  watch, welcome, year_of,
}

with test_tabs

test "a year outlasts its tab, with its seating, its notes and its orders, and opens paused" {
  set_time_limit(4m)
  tab = open("/")
  expect scene(tab)[..2] == ["Spring, day 1", "Dawn prayers"]
  expect not tab.is_visible(welcome)
  tab.click("Bruno")
  tab.click("Offer a sip of well water")
  move_hugo(tab)
  tab.click("Hurry")
  expect becomes_true(1m, () => tab.is_visible("Summer, day 2"))
  (left, told) = (scene(tab), chronicle(tab))
  tab.close()

  again = open("/")
  wait(10s)
  expect scene(again) == left and again.is_visible(welcome)
  expect again.is_visible("Play") and chronicle(again) == told
  expect told.has("Agnes the goose is sent to Brother Bruno.")
  expect told.any(line => line.starts_with("Brother Hugo is given stall"))
  expect told.count(line => line.starts_with("The day's note")) == 8
}

type Step = open_page | open_link | watch | glance | order | begin | reload | bad_link | close

fn has_all_of(now: Text?, before: Text?) -> Bool {
  (year, saved) = (year_of(now else ""), year_of(before else ""))
  year.seed == saved.seed
    and year.tick >= saved.tick
    and year.carol().starts_with(saved.carol())
    and year.orders.starts_with(saved.orders)
}

test "whatever is done in several tabs, each has its own year, and only a yes loses the kept one" {
  set_time_limit(10m)
  var rng = random.new(each(0..3)), steps = Step.all[..] + Step.all
  rng.shuffle(edit steps)

  // Each tab is listed with whether its year is the person's own.
  var tabs: List<(BrowserTab, Bool)> = [(open("/"), true), (open("/?year=1-300"), false)]
  for (tab, _) in tabs { pause(tab) }
  var kept = scene(tabs[0].0)
  for step in steps {
    if step == :open_page { tabs.push((open("/"), true)) }
    if step == :open_link { tabs.push((open("/?year=2-900"), false)) }
    at = if step is :open_page | :open_link { tabs.size - 1 } else { rng.below(tabs.size) }
    (tab, was_own) = tabs.remove(at)
    (before, others) = (scene(tab), tabs.map(other => scene(other.0)))
    saved = tab.stored(:local, "year")
    match step {
      :watch | :glance => tab.click("Play")
      :order => move_hugo(tab)
      :begin => {
        ask_to_begin(tab)
        tab.click("Begin again")
      }
      :reload | :bad_link => {
        if step == :reload { tab.reload() } else { tab.visit("/?year=x") }
        expect scene(tab) == before
      }
      :open_page | :open_link | :close => {}
    }

    is_asked = tab.is_visible("Play this one")
    expect not is_asked or (was_own and step is :watch | :glance | :order)
    is_declined = is_asked and rng.chance(0.5)
    if is_asked {
      tab.click(if is_declined { "Keep the other" } else { "Play this one" })
    }

    if is_declined and step == :order { tab.click("Leave him be") }

    // This also gives a year that plays by itself the chance to take the kept year's place.
    wait(if step == :watch { 6s } else { 750ms })
    pause(tab)
    is_own = was_own or step == :begin
    if is_declined {
      expect scene(tab) == before and tab.stored(:local, "year") == saved
    } else if is_own and (before == kept or step is :watch | :glance | :order | :begin) {
      kept = scene(tab)
    }

    expect is_asked or step == :begin or has_all_of(tab.stored(:local, "year"), saved)
    expect tabs.map(other => scene(other.0)) == others
    if step == :close and not tabs.is_empty() { tab.close() } else { tabs.push((tab, is_own)) }
    expect scene_on_return() == kept
  }
}

test "of two tabs, the one that had the last yes is kept, whichever is closed last" {
  set_time_limit(4m)
  first = open("/")
  pause(first)
  second = open("/")
  ask_to_begin(second)
  second.click("Begin again")
  pause(second)
  for tab in [first, second] {
    tab.click("Play")
    tab.click("Play this one")
    watch(tab, 25s)
  }

  (in_first, in_second) = (scene(first), scene(second))
  expect in_first != in_second

  reloaded = each(first, second)
  reloaded.reload()
  expect (scene(first), scene(second)) == (in_first, in_second)
  second.close()
  wait(10s)
  first.close()
  expect scene_on_return() == in_second
}

test "of two tabs on the screen at once, the one whose year isn't kept pauses, and stays so" {
  set_time_limit(4m)
  (first, second) = (open("/"), open("/"))
  ask_to_begin(second)
  second.click("Begin again")
  wait(1s)
  expect first.is_visible("Play") and second.is_visible("Pause")
  first.hide()
  wait(1s)
  left = scene(second)
  expect scene_on_return() == left
  first.show()
  second.close()
  wait(1s)
  expect scene_on_return() == left and scene(first) != left
}

test "a finished year opens at its feast, and singing it is only kept if no other year is" {
  set_time_limit(4m)
  leave_behind("77-6715-20c0")
  feast = open("/")
  feast.click("Play")
  wait(45s)
  expect scene_on_return()[..3] == ["Midwinter", "The feast", "Edmund shook the buds of May,"]

  other = open("/")
  other.click("Another year")
  other.click("Begin again")
  other.close()
  wait(1s)
  expect scene_on_return()[0] == "Spring, day 1"
  feast.click("Sing it aloud")
  wait(1s)
  expect scene_on_return()[0] == "Spring, day 1"
  feast.store(:local, "year", none)
  feast.click("Sing it again")
  expect scene_on_return()[0] == "Midwinter"
}

test "a link that's opened over the tab's own year leaves that kept, even after a reload" {
  set_time_limit(4m)
  leave_behind("1-2000-20c0")
  tab = open("/")
  tab.visit("/?year=1-300")
  tab.click("Open the link")
  expect tab.is_visible("Pause")
  tab.reload()
  move_hugo(tab)
  wait(6s)
  expect (scene(tab)[0], scene_on_return()[0]) == ("Spring, day 2", "Summer, day 2")
}

test "a year that an older page saved in a tab opens, and a yes keeps it unless it may be a link's" {
  set_time_limit(4m)
  (saved, shown, kept) =
    each(("1-300-20c0", "Spring, day 2", "Spring, day 2"), ("1-6720", "Midwinter", "Summer, day 2"))
  leave_behind("2-2000")
  tab = open_blank_tab()
  tab.store(:session, "year", saved)
  tab.visit("/")
  tab.set_frame_rate(4)
  if saved == "1-300-20c0" {
    tab.click("Play")
    tab.click("Play this one")
  }

  watch(tab, 1s)
  expect (scene(tab)[0], scene_on_return()[0]) == (shown, kept)
}

test "someone who comes back is offered a new year, which asks first" {
  set_time_limit(4m)
  left = each("1-2000-20c0", "1-6720-20c0")
  leave_behind(left)
  tab = open("/")
  tab.click("Begin a new one")
  tab.click("Keep this one")
  expect tab.is_visible(welcome) and tab.stored(:local, "year") == left
  tab.click("Begin a new one")
  tab.click("Begin again")
  expect not tab.is_visible(welcome) and tab.is_visible("Pause")
  expect scene(tab)[0] == "Spring, day 1" and scene_on_return() == scene(tab)
}

test "the welcome's first button carries on with the year" {
  set_time_limit(120s)
  leave_behind("1-2000-20c0")
  tab = open("/")
  expect tab.texts(css(".welcome button")) == ["Carry on", "Begin a new one"]
  tab.click("Carry on")
  wait(5s)
  expect not tab.is_visible(welcome) and scene(tab)[..2] == ["Summer, day 2", "The bell calls"]
  expect scene_on_return() == scene(tab)
}

test "the welcome fits a phone and a laptop, and goes once the year plays on" {
  set_time_limit(120s)
  leave_behind("1-2000")
  tab = open("/")
  expect not tab.overflows_horizontally(css("html"))
  tab.resize(1280, 650)
  names = tab.bounding_box(css(".choir"))
  expect tab.is_visible(welcome) and names.y + names.height <= 650.0
  watch(tab, 500ms)
  expect not tab.is_visible(welcome)
}

test "if the kept year can't be read, the page says so and begins at dawn" {
  set_time_limit(120s)
  kept: Text? = each(none, "", "1-6721", "1-300-900m7")
  if kept is some(text) { leave_behind(text) }
  tab = open("/")
  expect scene(tab)[..2] == ["Spring, day 1", "Dawn prayers"]
  expect tab.is_visible("Pause") and not tab.is_visible(welcome)
  expect tab.is_visible("The year that this browser kept can't be read, so here is a new one.")
    == (kept is not none)
}

test "a friend's link leaves the kept year alone, and the question before a new year names it" {
  set_time_limit(4m)
  leave_behind("5-1930-20c1-30m70")
  own = scene_on_return()
  tab = open("/?year=1-6720")
  expect tab.is_visible("The feast") and tab.count(css("dialog")) == 0
  wait(10s)
  tab.click("Another year")
  expect tab.has_text(css("dialog"), "Your own year, at Summer, day 2, would be lost")
  tab.click("Keep this one")
  tab.close()
  expect own[0] == "Summer, day 2" and scene_on_return() == own
}

test "if another tab changes the kept year behind the question, it's asked again" {
  set_time_limit(120s)
  tab = open("/")
  ask_to_begin(tab)
  tab.store(:local, "year", "2-4000")
  tab.click("Begin again")
  wait(1s)
  expect tab.has_text(css("dialog"), "Your other year, at Autumn, day 3, would be lost")
  expect tab.stored(:local, "year") == "2-4000"
  tab.store(:local, "year", "2-4000-4000c1")
  tab.click("Begin again")
  wait(1s)
  expect tab.stored(:local, "year") == "2-4000-4000c1"
  tab.click("Begin again")
  expect scene_on_return()[0] == "Spring, day 1"
}

test "humming and looking back don't take the kept year's place, even by catching up to a feast" {
  set_time_limit(4m)
  (own, last_day) = each(("77-470", "Spring, day 2"), ("77-6720", "Winter, day 7"))
  leave_behind(own)
  tab = open("/")
  tab.store(:local, "year", "2-1000")
  if own == "77-470" { tab.click("Hum it so far") }
  wait(2s)
  look_back(tab, last_day)
  tab.click("Hurry")
  expect becomes_true(10s, () => not tab.is_visible("Back to today"))
  wait(2s)
  expect tab.stored(:local, "year") == "2-1000" and tab.stored(:session, "year") == own
  for label in if own == "77-470" { ["Play", "Play this one"][..] } else { ["Sing it aloud"][..] } {
    tab.click(label)
  }

  wait(500ms)
  expect tab.stored(:local, "year")
    == if own == "77-470" { tab.stored(:session, "year") } else { some("2-1000") }
}

fn warnings(tab: BrowserTab) -> Int {
  tab.screen().lines().count(line => line.contains("won't keep"))
}

test "a browser that keeps nothing gets one warning that the year will be lost, and plays on" {
  set_time_limit(120s)
  tab = open_blank_tab()
  tab.set_storage_full(true)
  tab.visit("/")
  tab.set_frame_rate(4)
  wait(6s)
  expect warnings(tab) == 1
  expect tab.has_text(css("body"), "so a reload or closing this tab will lose it.")
  tab.click("OK")
  wait(6s)
  expect warnings(tab) == 0 and tab.is_visible("At work")
}

test "a browser that has filled up gets one warning, and only loses what that says" {
  set_time_limit(120s)
  leave_behind("1-2000")
  tab = open_blank_tab()
  tab.set_storage_full(true)
  tab.visit("/")
  tab.set_frame_rate(4)
  saved = scene(tab)
  tab.click("Hurry")
  watch(tab, 1s)
  expect warnings(tab) == 1
  expect tab.has_text(css("body"), "closing this tab will lose everything since its last save.")
  expect scene(tab) != saved and scene_on_return() == saved
}

// Opens a tab that has Spring, day 4 of year 77, in a browser that has kept another year. The keys
// are spelled out, since people's browsers already hold them.
fn open_on_saves(own_seed: Str, welcome_save: Text? = none) -> BrowserTab {
  tab = open_blank_tab()
  tab.store(:local, "year", "5-1930-20c1")
  tab.store(:session, "year", "77-800")
  tab.store(:session, "own seed", own_seed)
  tab.store(:session, "welcome", welcome_save)
  tab.resize(320, 700)
  tab.visit("/")
  tab.set_frame_rate(4)
  tab
}

test "a tab's save of one's own year opens paused, with any welcome, and asks before it plays" {
  set_time_limit(120s)
  welcome_save: Text? = each(none, "yes")
  tab = open_on_saves("77", welcome_save: welcome_save)
  wait(5s)
  expect scene(tab)[..2] == ["Spring, day 4", "At work"]
  expect tab.is_visible(welcome) == (welcome_save is not none)
  tab.click("Play")
  expect tab.is_visible("Play this year in place of the other?")
  expect tab.has_text(css("dialog"), "Your other year, at Summer, day 2, would be lost")
}

test "a tab's save of a link's year plays unasked, and leaves the kept year alone" {
  set_time_limit(120s)
  tab = open_on_saves("")
  wait(5s)
  expect scene(tab)[..2] == ["Spring, day 4", "The bell calls"] and tab.count(css("dialog")) == 0
  expect tab.stored(:local, "year") == "5-1930-20c1"
}
