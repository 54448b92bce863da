// Whether time is passing at the abbey, and how fast.
import browser
import ../rules/playback { Pace }
import ../speaker { Speaker }
import ./dialogs
import ./frames
import ./humming
import ./sound
import ./watching

pub var pace = Pace.amble
pub var is_paused = watching.opening.is_paused or prefers_stillness()

pub fn prefers_stillness() -> Bool {
  window.match_media("(prefers-reduced-motion: reduce)").matches
}

pub fn set_pace(pace: Pace) { @pace = pace }

pub fn set_paused(is_on: Bool) {
  claim if is_on { Speaker.hush called }

  @is_paused = is_on
  if is_on { Speaker.hush() }
  humming.stop()
}

pub fn pause() { set_paused(true) }

task play {
  run while not @is_paused
    and not dialogs.is_any_open
    and not humming.is_humming
    and not frames.is_picture_lost

  await frames.each_frame(seconds => advance(seconds))
}

fn advance(seconds: F64) {
  before = watching.shown.now()
  if watching.is_looking_back { replay(seconds) } else { play_today(seconds) }
  sound.play_between(watching.shown.year, before, watching.shown.now())
}

fn play_today(seconds: F64) {
  if not watching.play_today(seconds, @pace) { pause() }
}

// A look back that catches up with today pauses there, unless there's a feast to perform.
fn replay(seconds: F64) {
  claim never uses Storage.set

  watching.replay(seconds, @pace)
  if watching.is_looking_back or watching.is_feast { return }
  watching.back_to_today()
  pause()
}
