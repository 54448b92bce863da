// Whether the sound is on, and what's heard while it is.
import ../rules/music
import ../rules/year { Year }
import ../speaker { Speaker }

pub var is_audible = false

pub fn set_audible(is_on: Bool) {
  claim is_on or Speaker.hush called

  @is_audible = is_on
  if is_on { Speaker.wake() } else { Speaker.hush() }
}

// These two sound the tones that begin between two moments.
pub fn play_between(year: Year, before: F64, now: F64) {
  if not @is_audible { return }
  for tone in music.tones_between(year, before, now) { Speaker.play(tone) }
}

pub fn hum_between(year: Year, before: F64, now: F64) {
  if not @is_audible { return }
  for tone in music.hummed_between(year, before, now) { Speaker.play(tone) }
}
