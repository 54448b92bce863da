// The page's state: the year that's being watched, and how it's being played.
import ./rules/playback { Pace, Playback }
import ./rules/year { Year }

// A hidden tab gets no frames, so a long gap counts as a short one, and no day passes unwatched.
const longest_frame_ms = 250.0

pub var playing = Playback(Year(Random.below(1_000_000)))
pub var pace = Pace.amble
pub var is_paused = false

task play {
  run while not @is_paused

  var last_frame = await Window.next_frame()
  loop {
    now = await Window.next_frame()
    @playing.advance(min(now - last_frame, longest_frame_ms) / 1000.0, @pace)
    last_frame = now
  }
}

pub fn toggle_pause() { @is_paused = not @is_paused }

pub fn set_pace(chosen: Pace) {
  @pace = chosen
  @is_paused = false
}
