// Saving a year. Each tab has its year, and the browser keeps one of the person's own.
import router
import ../rules/keepsake
import ../rules/losses { Outcome }
import ../rules/opening { Found, Source, TabSave }
import ../rules/succession { is_later_moment }
import ../rules/year { Year }
import ./sleeping_pages
import ./stored { Slot }
import ./warning { warn_of_loss }

// The kept year's text as this page left it, by which it notices another tab's save.
var left_in_browser: Text? = none

// Parsing a year is slow, so this has the one that this page last got the browser to keep.
var cached_year: Year? = none

// The kept year that the person has agreed to lose, until it has been replaced. That's at once,
// unless the browser refuses the save.
var given_up = Slot.given_up.get()

pub fn look() -> Found {
  Found { tab: stored.tab_save(), link: router.query("year"), kept: Slot.kept_year.get() }
}

pub fn kept_year() -> Year? {
  text = try Slot.kept_year.get()
  if @cached_year is some(year) and keepsake.write(year) == text { return year }
  keepsake.parse(text)
}

// Whether keeping `year` would lose some of `kept` without the person's leave.
pub fn would_lose(year: Year, kept: Year) -> Bool {
  not is_later_moment(year, kept) and not is_given_up(kept)
}

pub fn would_lose_kept_year(year: Year) -> Bool {
  kept_year() is some(kept) and would_lose(year, kept)
}

pub fn give_up(kept: Year) { @given_up = keepsake.write(kept) }

fn is_given_up(kept: Year) -> Bool { @given_up == keepsake.write(kept) }

pub fn has_another_tab_saved() -> Bool { Slot.kept_year.get() != @left_in_browser }

// Why a year is being saved. It's `changed` if it was put on, played further or given an order, and
// `resumed` if it was only set going.
pub type Occasion = opened(Source) | changed | resumed

// The tab saves any year. This says which saves are meant for the browser to keep too.
fn is_for_keeping(year: Year, is_own: Bool, occasion: Occasion) -> Bool {
  if not is_own { return false }
  match occasion {
    :opened(source) => source == :new
    :changed => true

    // Singing a finished carol leaves any kept year alone, even an earlier moment of this one.
    :resumed => not year.is_over() or kept_year() is none
  }
}

pub fn save(year: Year, is_own: Bool, is_welcoming: Bool, occasion: Occasion) {
  // Only a year of the person's own is kept, and not just for being opened again or sung.
  claim before Storage.set(area, _, _) {
    area == :session
      or (is_own
        and (if occasion is :opened(source) { source == :new })
        and (if occasion == :resumed and year.is_over() { kept_year() returned none }))
  }

  // The kept year only gives way to a later moment of itself, unless it has been given up.
  claim before Storage.set(area, _, _) {
    area == :session
      or (last kept_year() returned found
        and if found is some(kept) {
          is_later_moment(year, kept) or last is_given_up(kept) returned true
        })
  }

  claim after Storage.set(_, _, _) returned false { warn_of_loss called }

  text = keepsake.write(year)
  own_seed = if is_own { "{year.seed}" } else { "" }
  var tab =
    Outcome.from(sleeping_pages.save_and_tell(TabSave { year: text, own_seed, is_welcoming }))
  var browser = Outcome.not_asked
  if is_for_keeping(year, is_own, occasion) and not would_lose_kept_year(year) {
    browser = Outcome.from(keep(year, text))
    if not Slot.given_up.set(@given_up) { tab = :refused }
  }

  if tab == :refused or browser == :refused { warn_of_loss(tab, browser, year.seed, is_own) }
}

// Makes `year` the kept one. Gives false if it's refused.
fn keep(year: Year, text: Str) -> Bool {
  is_kept = Slot.kept_year.set(text)
  @left_in_browser = Slot.kept_year.get()
  if is_kept {
    @cached_year = year
    @given_up = none
  }

  is_kept
}
