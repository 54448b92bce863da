// Humming the notes that are in ink so far.
import ../rules/performance
import ../rules/playback { ticks_per_second }
import ../speaker { Speaker }
import ./frames
import ./sound
import ./watching

// How far it has got, in the feast's time.
pub var hummed: F64? = none
pub live is_humming = @hummed is not none

pub fn start() {
  claim never uses Storage.set

  sound.set_audible(true)
  @hummed = performance.humming_starts
}

pub fn stop() {
  if @hummed.take() is not none { Speaker.hush() }
}

task hum {
  run while @is_humming and not frames.is_picture_lost

  await frames.each_frame(seconds => hum_on(seconds))
}

fn hum_on(seconds: F64) {
  claim never uses Storage.set

  before = @hummed else return
  now = before + seconds * ticks_per_second
  @hummed = if performance.is_hummed_out(watching.today, now) { none } else { now }
  sound.hum_between(watching.today, before, now)
}
