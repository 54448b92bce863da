// The page's state: the year that's being watched, and how it's being played.
import browser
import router
import widgets/toasts
import ./rules/calendar { hour_of }
import ./rules/keepsake
import ./rules/playback { Pace, Playback }
import ./rules/year { Year }

// A hidden tab gets no frames, so a long gap counts as a short one, and no day passes unwatched.
const longest_frame_ms = 250.0

pub var playing = Playback(opening_year())
pub var pace = Pace.amble
pub var is_paused = window.match_media("(prefers-reduced-motion: reduce)").matches

fn new_year() -> Year { Year(Random.below(1_000_000)) }

fn opening_year() -> Year {
  text = router.query("year") else Storage.get(:session, "year") else ""
  keepsake.relive(text) else new_year()
}

// A link is taken out of the address once it's open, or a reload would go back to it.
task put_link_away {
  link = router.query("year") else return
  if keepsake.relive(link) is none {
    toasts.show("That link is smudged, so here is a new year instead.", kind: :warning)
  }

  window.history.replace_state(none, "", window.location.pathname)
}

task remember {
  restart on hour_of(@playing.year.tick),
    @playing.year.orders.size,
    @playing.year.seed,
    @playing.year.is_over()

  _ = Storage.set(:session, "year", keepsake.write(@playing.year))
}

task play {
  run while not @is_paused

  var last_frame = await Window.next_frame()
  loop {
    now = await Window.next_frame()
    @playing.advance(min(now - last_frame, longest_frame_ms) / 1000.0, @pace)
    last_frame = now
  }
}

pub fn toggle_pause() { @is_paused = not @is_paused }

pub fn set_pace(chosen: Pace) {
  @pace = chosen
  @is_paused = false
}
