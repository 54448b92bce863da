// The page's state: the year that's being watched, and how it's being played.
import browser
import router
import widgets/dialog
import widgets/toasts
import ./rules/calendar { day_of, hour_of }
import ./rules/cast { Brother }
import ./rules/keepsake
import ./rules/music
import ./rules/performance
import ./rules/playback { Pace, Playback }
import ./rules/year { Request, Year }
import ./speaker { Speaker }

// A hidden tab gets no frames, so a long gap counts as a short one, and no day passes unwatched.
const longest_frame_ms = 250.0

pub var playing = Playback(opening_year())
pub live is_feast = @playing.year.is_over()
pub var pace = Pace.amble
pub var is_audible = false
pub var is_paused = window.match_media("(prefers-reduced-motion: reduce)").matches

// The brother whose card is open.
pub var chosen: Brother? = none
pub var is_reading = false
var is_asking = false
var has_warned = false

fn new_year() -> Year { Year(Random.below(1_000_000)) }

// A year that the tab already has comes first, even before a link.
fn opening_year() -> Year {
  kept = keepsake.relive(Storage.get(:session, "year") else "")
  kept else keepsake.relive(router.query("year") else "") else new_year()
}

// A link is taken out of the address once it's dealt with, or a reload would go back to it.
task follow_link {
  link = router.query("year") else return
  match keepsake.relive(link) {
    none => toasts.show("That link is smudged, so here is a year of your own.", kind: :warning)
    some(linked) if linked == @playing.year => {}
    some(linked) => _ = await leave_for(linked, "Open the link")
  }

  window.history.replace_state(none, "", window.location.pathname)
}

task remember {
  restart on day_of(@playing.year.tick),
    hour_of(@playing.year.tick),
    @playing.year.orders,
    @playing.year.seed,
    @is_feast

  save(@playing.year)
}

pub fn save(year: Year) {
  claim after Storage.set(_, _, _) returned false { warn_of_loss called }

  if not Storage.set(:session, "year", keepsake.write(year)) { warn_of_loss() }
}

// There's a save every few seconds, and one warning is enough.
fn warn_of_loss() {
  if @has_warned { return }
  @has_warned = true
  warning = "This browser won't keep the year, so a reload will lose it."
  toasts.show(warning, kind: :warning, duration: 0s)
}

task play {
  run while not @is_paused and not @is_reading and not @is_asking and @chosen is none

  var last_frame = await Window.next_frame()
  loop {
    now = await Window.next_frame()
    advance(min(now - last_frame, longest_frame_ms) / 1000.0)
    last_frame = now
  }
}

fn advance(seconds: F64) {
  before = @playing.now()
  @playing.advance(seconds, @pace)
  if not @is_audible { return }
  for tone in music.tones_between(@playing.year, before, @playing.now()) { Speaker.play(tone) }
}

pub fn set_audible(is_on: Bool) {
  @is_audible = is_on
  if is_on { Speaker.wake() }
}

pub fn toggle_pause() { @is_paused = not @is_paused }

pub fn set_pace(chosen: Pace) {
  @pace = chosen
  @is_paused = false
}

pub fn choose(brother: Brother?) { @chosen = brother }

pub fn order(request: Request) {
  // Whatever is asked for reaches the year, and nothing else does.
  claim Year.order.calls.size == 1
  claim before Year.order(_, ordered) { ordered == request }

  @playing.year.order(request)
  @chosen = none
}

pub fn set_reading(is_open: Bool) { @is_reading = is_open }

// Gives false if the person would rather keep the year that they have.
fn leave_for(year: Year, accept: Str) -> Bool {
  (question, detail) = if @is_feast {
    ("Leave this carol behind?", "Only a link that you've copied can bring it back.")
  } else {
    ("Leave this year's carol unfinished?", "")
  }

  @is_asking = true
  agrees = await dialog.confirm(question, detail: detail, accept: accept, decline: "Keep this one")
  @is_asking = false
  if agrees { @playing = Playback(year) }
  agrees
}

pub action start_over() {
  skip if running

  if not await leave_for(new_year(), "Begin again") { return }
  @is_reading = false
  @is_paused = false
}

pub fn sing_aloud() {
  set_audible(true)
  @playing.part = min(@playing.part, performance.gathering_length)
  @is_paused = false
}
