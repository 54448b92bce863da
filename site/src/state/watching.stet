// The page's state: the year that's being watched, and how it's being played.
import browser
import router
import widgets/toasts
import ../keeping/keeping { Occasion }
import ../keeping/sleeping_pages
import ../rules/calendar { hour_of }
import ../rules/keepsake
import ../rules/playback { Pace }
import ../rules/viewing { Viewing }
import ../rules/year { Request, Year }
import ../speaker { Speaker }
import ./dialogs
import ./frames
import ./humming
import ./questions { is_agreed }
import ./sound

var opening = keeping.look().opening(new_seed())
pub var viewing = Viewing(@opening.year)
pub live today = @viewing.today.year
pub live is_looking_back = @viewing.past is not none

// How often the screen has gone to another moment, other than by time passing.
pub var leaps = 0

// These two are about what's on the screen, which may be the past.
pub live shown = @viewing.shown()
pub live is_feast = @shown.year.is_over()

pub var pace = Pace.amble
pub var is_paused = @opening.is_paused or prefers_stillness()

// It's false for a year that came from a link, and hasn't been lived again.
pub var is_own = @opening.is_own

// Only then do playing and ordering change the kept year.
live is_writing_own_carol = @is_own and not @is_looking_back and not @is_feast

// Someone who comes back to their year is told so, until they play on or leave it.
pub var is_welcoming = @opening.is_welcoming

fn new_seed() -> Int { Random.below(1_000_000) }

fn prefers_stillness() -> Bool {
  window.match_media("(prefers-reduced-motion: reduce)").matches
}

task arrive {
  save(:opened(@opening.source))
  if not @opening.is_kept_unreadable { return }
  toasts.show(
    "The year that this browser kept can't be read, so here is a new one.",
    kind: :warning,
    duration: 0s,
  )
}

// A link is taken out of the address once it's dealt with, or a reload would go back to it.
task follow_link {
  link = router.query("year") else return
  match keepsake.parse(link) {
    none => toasts.show("That link is smudged, so here is a year of your own.", kind: :warning)
    some(linked) if linked == @today => {}
    some(linked) => if await is_agreed(:open_link) {
      @viewing = Viewing(linked)
      take_up(is_own: false, is_paused: prefers_stillness())
    }
  }

  window.history.replace_state(none, "", window.location.pathname)
}

// Not every browser drops a sleeping page once it's out of date, so Back or Forward may wake one.
task reload_if_stale {
  window.on_pageshow(event => {
    if not (event.persisted and sleeping_pages.has_another_saved()) { return }
    pause()
    window.location.reload()
  })

  await until false
}

fn save(occasion: Occasion) { keeping.save(@today, @is_own, @is_welcoming, occasion) }

task play {
  run while not @is_paused
    and not dialogs.is_any_open
    and not humming.is_humming
    and not frames.is_picture_lost

  await frames.each_frame(seconds => advance(seconds))
}

fn advance(seconds: F64) {
  before = @shown.now()
  if @is_looking_back { replay(seconds) } else { watch(seconds) }
  sound.play_between(@shown.year, before, @shown.now())
}

fn watch(seconds: F64) {
  is_displaced = @is_writing_own_carol and keeping.has_another_tab_saved()
  if is_displaced and keeping.would_lose_kept_year(@today) { return pause() }

  (hour, was_feast) = (hour_of(@today.tick), @is_feast)
  @viewing.advance(seconds, @pace)
  if is_displaced or hour_of(@today.tick) != hour or @is_feast != was_feast { save(:changed) }
}

fn replay(seconds: F64) {
  claim never uses Storage.set

  @viewing.advance(seconds, @pace)
  if not @is_looking_back and not @is_feast { back_to_today() }
}

pub fn look_back(day: Int) {
  claim never uses Storage.set

  @viewing.look_back(day)
  @leaps += 1
  dialogs.set_reading(false)
  set_paused(prefers_stillness())
}

pub fn back_to_today() {
  claim never uses Storage.set

  @viewing.back_to_today()
  @leaps += 1
  set_paused(true)
}

fn set_paused(is_on: Bool) {
  claim if is_on { Speaker.hush called }

  @is_paused = is_on
  if is_on { Speaker.hush() }
  humming.stop()
}

pub fn pause() { set_paused(true) }

pub action play_on(pace: Pace) {
  skip if running

  await if_may_go_on(() => {
    @pace = pace
    go_on()
  })
}

fn go_on() {
  set_paused(false)
  if @is_looking_back { return }
  @is_welcoming = false
  save(:resumed)
}

pub action order(request: Request) {
  skip if running

  // The prover can't follow calls across a wait, so these claims start after the question.
  await if_may_go_on(() => {
    // Whatever was asked for is passed on, and nothing else reaches the year.
    claim Viewing.order.calls.size == 1
    claim before Viewing.order(_, ordered) { ordered == request }

    carry_out(request)
  })
}

fn carry_out(request: Request) {
  @viewing.order(request)
  if not @is_looking_back { save(:changed) }
  dialogs.choose(none)
}

fn if_may_go_on(go_ahead: fn()) {
  if not @is_writing_own_carol or await is_agreed(:play_on) { go_ahead() }
}

// This follows each change of year.
fn take_up(is_own: Bool, is_paused: Bool) {
  @leaps += 1
  @is_own = is_own
  @is_welcoming = false
  set_paused(is_paused)
  save(:changed)
}

pub action start_over() {
  skip if running

  year = Year(new_seed())
  if not await is_agreed(:begin_again) { return }
  @viewing = Viewing(year)
  take_up(is_own: true, is_paused: false)
  dialogs.set_reading(false)
}

pub action live_again() {
  skip if running

  if not await is_agreed(:live_again) { return }
  @viewing.live_again()
  take_up(is_own: true, is_paused: true)
}

pub fn sing_aloud() {
  sound.set_audible(true)
  @viewing.sing_again()
  go_on()
}
