// The tab's year, and any look back at it. Each change to it is made here, and saved.
import ../keeping/keeping { Occasion }
import ../rules/calendar { hour_of }
import ../rules/playback { Pace }
import ../rules/viewing { Viewing }
import ../rules/year { Request, Year }

pub var opening = keeping.look().opening(new_seed())
pub var viewing = Viewing(@opening.year)
pub live today = @viewing.today.year
pub live is_looking_back = @viewing.past is not none

// How often the screen has gone to another moment, other than by time passing.
pub var leaps = 0

// These two are about what's on the screen, which may be the past.
pub live shown = @viewing.shown()
pub live is_feast = @shown.year.is_over()

// It's false for a year that came from a link, and hasn't been lived again.
pub var is_own = @opening.is_own

// Only then do playing and ordering change the kept year.
pub live is_writing_own_carol = @is_own and not @is_looking_back and not @is_feast

// Someone who comes back to their year is told so, until they play on or leave it.
pub var is_welcoming = @opening.is_welcoming

pub fn new_seed() -> Int { Random.below(1_000_000) }

fn save(occasion: Occasion) { keeping.save(@today, @is_own, @is_welcoming, occasion) }

pub fn save_on_opening() { save(:opened(@opening.source)) }

// Gives false, and lets no time pass, if that would lose a year that another tab has had kept.
pub fn play_today(seconds: F64, pace: Pace) -> Bool {
  is_displaced = @is_writing_own_carol and keeping.has_another_tab_saved()
  if is_displaced and keeping.would_lose_kept_year(@today) { return false }

  (hour, was_feast) = (hour_of(@today.tick), @is_feast)
  @viewing.advance(seconds, pace)
  if is_displaced or hour_of(@today.tick) != hour or @is_feast != was_feast { save(:changed) }
  true
}

pub fn resume() {
  if @is_looking_back { return }
  @is_welcoming = false
  save(:resumed)
}

pub fn order(request: Request) {
  @viewing.order(request)
  if not @is_looking_back { save(:changed) }
}

pub fn sing_again() { @viewing.sing_again() }

pub fn look_back(day: Int) {
  @viewing.look_back(day)
  @leaps += 1
}

pub fn replay(seconds: F64, pace: Pace) { @viewing.advance(seconds, pace) }

pub fn back_to_today() {
  @viewing.back_to_today()
  @leaps += 1
}

pub fn live_again() {
  @viewing.live_again()
  take_up(is_own: true)
}

pub fn put_on(year: Year, is_own: Bool) {
  @viewing = Viewing(year)
  take_up(is_own)
}

// This follows each change of year.
fn take_up(is_own: Bool) {
  @leaps += 1
  @is_own = is_own
  @is_welcoming = false
  save(:changed)
}
