import test_tabs { wait }
import ./helpers { open_paused }
import ./rules/keepsake

type Listener {}

Listener is Speaker {
  fn wake(self) {}
  fn play(self, _tone: Tone) {}
}

test "a hiccup is heard in its owner's voice, and only with the sound on"
    with test_tabs, Speaker = Listener {} {
  tab = open_paused("1-0")
  tab.click("Play")
  wait(3s)
  expect Speaker.play.calls.is_empty()
  tab.click("Sound")
  wait(4s)
  expect Speaker.play.calls.map(call => (call.args.tone.timbre, call.args.tone.pitch))
    == [(:hiccup, 12)]
}

test "singing it aloud starts again from the first note, and ends with a hiccup"
    with test_tabs, Speaker = Listener {} {
  set_time_limit(120s)
  tab = open_paused("1-6720")
  tab.resize(600, 700)
  tab.click("Play")
  wait(7s)
  tab.click("Sing it aloud")
  wait(40s)
  tones = Speaker.play.calls.map(call => call.args.tone)
  tune =
    (keepsake.relive("1-6720") else panic("not a year")).score.notes.map(note => note.who.voice)
  expect tones.filter(tone => tone.timbre == :voice).map(tone => tone.pitch)[..56] == tune + tune
  expect tones.last()?.timbre == :hiccup and tab.is_visible("Sing it again")
}

test "the browser accepts the tones" with test_tabs {
  set_time_limit(120s)
  tab = open_paused("1-6720-20c0")
  tab.click("Sing it aloud")
  wait(8s)
  expect tab.attribute("Sound", "aria-pressed") == "true"
}

test "the choir is at concert pitch" {
  expect frequency_of(9).is_near(440.0, 0.1) and frequency_of(-3).is_near(220.0, 0.1)
}
