import test_tabs { wait }
import ./helpers { date, green, look_back, open_paused, shows, year_of }

type Listener {}

Listener is Speaker {
  fn wake(self) {}
  fn play(self, _tone: Tone) {}
  fn hush(self) {}
}

test "a hiccup is heard in its owner's voice, and only with the sound on"
    with test_tabs, Speaker = Listener {} {
  tab = open_paused("1-0")
  tab.click("Play")
  wait(3s)
  expect Speaker.play.calls.is_empty()
  tab.click("Sound")
  wait(4s)
  expect Speaker.play.calls.map(call => (call.args.tone.timbre, call.args.tone.pitch))
    == [(:hiccup, 12)]
}

test "singing it aloud starts again from the first note, and ends with a hiccup"
    with test_tabs, Speaker = Listener {} {
  set_time_limit(120s)
  tab = open_paused("1-6720")
  tab.resize(600, 700)
  tab.click("Play")
  wait(7s)
  tab.click("Sing it aloud")
  wait(40s)
  tones = Speaker.play.calls.map(call => call.args.tone)
  tune = year_of("1-6720").score.notes.map(note => note.who.voice)
  expect tones.filter(tone => tone.timbre == :voice).map(tone => tone.pitch)[..56] == tune + tune
  expect tones.last()?.timbre == :hiccup and tab.is_visible("Sing it again")
}

fn pitches() -> List<Int> { Speaker.play.calls.map(call => call.args.tone.pitch) }

test "humming turns the sound on, plays just the inked notes, and leaves the year paused"
    with test_tabs, Speaker = Listener {} {
  tab = open_paused("77-800")
  tab.click("Hum it so far")
  wait(4s)
  expect pitches() == [12, 12, 2] and tab.attribute("Sound", "aria-pressed") == "true"
  expect date(tab) == ["Spring, day 4", "At work"]
  expect tab.is_visible("Play") and tab.is_enabled("Hum it so far")
  expect tab.stored(:session, "year") == "77-800"
}

test "there's nothing to hum until the first nightfall, and then that note hops on the stave"
    with test_tabs, Speaker = Listener {} {
  set_time_limit(120s)
  expect open_paused("77-203").is_disabled("Hum it so far")
  tab = open_paused("77-204")
  tab.set_frame_rate(12)
  wait(250ms)
  expect not shows(tab, 896.0, 86.0, green)
  tab.click("Hum it so far")
  wait(550ms)
  expect shows(tab, 896.0, 86.0, green) and not shows(tab, 896.0, 45.0, green)
  wait(2s)
  expect pitches() == [12]
}

test "a year that's playing waits for the humming, and goes on when that ends or is stopped"
    with test_tabs, Speaker = Listener {} {
  set_time_limit(120s)
  tab = open_paused("77-1798")
  tab.click("Play")
  tab.click("Hum it so far")
  wait(1900ms)
  expect tab.is_visible("At work") and pitches() == [12, 12, 2, 0]
  is_stopped = each(true, false)
  if is_stopped { tab.click("Stop humming") } else { wait(2250ms) }
  wait(2s)
  expect tab.is_visible("The bell calls") and pitches().size == if is_stopped { 4 } else { 7 }
}

test "a look back stops the humming, and its hiccups are heard once each, up to today"
    with test_tabs, Speaker = Listener {} {
  set_time_limit(120s)
  tab = open_paused("77-492")
  tab.click("Hum it so far")
  look_back(tab, "Spring, day 2")
  expect tab.is_disabled("Hum it so far")
  tab.click("Hurry")
  wait(10s)
  heard = year_of("77-492").score.heard.filter(hiccup => hiccup.tick >= 240)
  expect heard.last()?.tick == 492 and pitches() == heard.map(hiccup => hiccup.who.voice)
}

test "whatever is sounding, each button that stops it brings silence until it goes on"
    with test_tabs, Speaker = Listener {} {
  set_time_limit(120s)
  (year, start, stop, restart) = each(
    ("77-6720", "Sing it aloud", "Sound", "Sound"),
    ("77-6720", "Sing it aloud", "Pause", "Play"),
    ("77-6720", "Sing it aloud", "Watch this year", "Play"),
    ("77-1798", "Hum it so far", "Sound", "Sound"),
    ("77-1798", "Hum it so far", "Stop humming", "Hum it so far"),
  )

  tab = open_paused(year)
  tab.resize(320, 700)
  tab.click(start)
  wait(if year == "77-6720" { 5750ms } else { 750ms })

  // It's just after the first note, which at the feast has two more under it.
  expect pitches().size == (if year == "77-6720" { 3 } else { 1 }) and Speaker.hush.calls.is_empty()
  tab.click(stop)
  heard = pitches()
  expect not Speaker.hush.calls.is_empty()
  wait(750ms)
  expect pitches() == heard

  hushes = Speaker.hush.calls.size
  tab.click(restart)
  wait(if stop == "Watch this year" { 3s } else { 1s })
  expect pitches() != heard and Speaker.hush.calls.size == hushes
}

test "the browser accepts the tones" with test_tabs {
  set_time_limit(120s)
  tab = open_paused("1-6720-20c0")
  tab.click("Sing it aloud")
  wait(8s)
  expect tab.attribute("Sound", "aria-pressed") == "true"
}

test "the choir is at concert pitch" {
  expect frequency_of(9).is_near(440.0, 0.1) and frequency_of(-3).is_near(220.0, 0.1)
}
