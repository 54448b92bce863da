// What's saved. Each tab has its year, and the browser keeps one of the person's own.
import browser
import router
import widgets/toasts
import ./rules/keepsake
import ./rules/losses { Refusal, Refused }
import ./rules/opening { Found }
import ./rules/succession { is_later_moment }
import ./rules/year { Year }

// What the browser had just after this tab last asked it to keep a year.
var last_kept: Text? = none

// What the tab had just after this page last saved.
var last_in_tab: List<Text?> = []

// A page that's asleep in the tab's history is dropped if it's sent a message, so that Back loads
// it afresh. In Chromium it could otherwise wake with an old copy of the tab's storage.
var tab_name = Storage.get(:session, "name") else "{Clock.now()}"
var other_pages = channel_named(@tab_name)

// The kept year that the person has agreed to lose, until it has been replaced. That's at once,
// unless the browser refuses the save.
var given_up = Storage.get(:session, "given up")

// The year that this page last had kept, so that it needn't be rebuilt at each save.
var last_written: Year? = none

var warning: Text? = none
var is_warning_dismissed = false

// A browser that allows no storage may allow no messages either.
fn channel_named(name: Str) -> BroadcastChannel? {
  BroadcastChannel(name) catch _ { return none }
}

pub fn look() -> Found {
  Found {
    in_tab: Storage.get(:session, "year"),
    own_seed: Storage.get(:session, "own seed"),
    was_welcoming: Storage.get(:session, "welcome") is not none,
    link: router.query("year"),
    kept: Storage.get(:local, "year"),
  }
}

pub fn kept_year() -> Year? {
  text = try Storage.get(:local, "year")
  if @last_written is some(year) and keepsake.write(year) == text { return year }
  keepsake.parse(text)
}

// The kept year, if keeping `year` would lose some of it without the person's leave.
pub fn year_at_risk(year: Year) -> Year? {
  kept = try kept_year()
  if is_later_moment(year, kept) or is_given_up(kept) { none } else { kept }
}

pub fn give_up(kept: Year) { @given_up = keepsake.write(kept) }

fn is_given_up(kept: Year) -> Bool { @given_up == keepsake.write(kept) }

pub fn has_another_tab_saved() -> Bool { Storage.get(:local, "year") != @last_kept }

// Each address that a tab visits is a page of its own, and they all share the tab's save.
pub fn has_another_page_saved() -> Bool { held_by_tab() != @last_in_tab }

fn held_by_tab() -> List<Text?> {
  ["year", "own seed", "welcome"].map(key => Storage.get(:session, key))
}

// The tab saves any year, but the browser only keeps one of the person's own that's in use.
pub fn save(year: Year, is_own: Bool, is_welcoming: Bool, is_in_use: Bool) {
  claim before Storage.set(area, _, _) { area == :session or (is_own and is_in_use) }

  // The kept year only gives way to a later moment of itself, unless it has been given up.
  claim before Storage.set(area, _, _) {
    area == :session
      or (last kept_year() returned found
        and if found is some(kept) {
          is_later_moment(year, kept) or last is_given_up(kept) returned true
        })
  }

  claim after Storage.set(_, _, _) returned false { warn_of_loss called }

  text = keepsake.write(year)
  is_in_tab = save_in_tab(text, year.seed, is_own, is_welcoming)
  if not (is_own and is_in_use) or year_at_risk(year) is not none {
    if not is_in_tab { warn_of_loss(:tab, year, is_own) }
    return
  }

  is_in_browser = Storage.set(:local, "year", text)
  @last_kept = Storage.get(:local, "year")
  if is_in_browser {
    @last_written = year
    @given_up = none
  }

  match (Storage.set(:session, "given up", @given_up) and is_in_tab, is_in_browser) {
    (true, true) => {}
    (true, false) => warn_of_loss(:only_browser, year, is_own)
    (false, true) => warn_of_loss(:only_tab, year, is_own)
    (false, false) => warn_of_loss(:both, year, is_own)
  }
}

fn save_in_tab(text: Str, seed: Int, is_own: Bool, is_welcoming: Bool) -> Bool {
  held = held_by_tab()
  is_named = Storage.set(:session, "name", @tab_name)
  is_welcome_saved = Storage.set(:session, "welcome", if is_welcoming { "yes" } else { none })

  // In this order, a save that's cut short can't pass off a link's year as the person's own, even
  // if their own was lived again from it and has its seed.
  is_year_saved = if is_own {
    Storage.set(:session, "year", text) and Storage.set(:session, "own seed", "{seed}")
  } else {
    Storage.set(:session, "own seed", "") and Storage.set(:session, "year", text)
  }

  @last_in_tab = held_by_tab()
  if @last_in_tab != held and @other_pages is some(channel) { channel.post_message(none) }
  is_named and is_welcome_saved and is_year_saved
}

fn warn_of_loss(refused: Refused, year: Year, is_own: Bool) {
  (in_tab, kept) = (Storage.get(:session, "year"), Storage.get(:local, "year"))
  @warning = Refusal { refused, seed: year.seed, is_own, in_tab, kept }.warning()
}

// There's a save every few seconds, and one warning is enough. Its words follow the latest refusal.
task warn {
  run while not @is_warning_dismissed
  restart on @warning

  words = @warning else return
  _ = await toasts.show_with_button(words, "OK", kind: :warning, duration: 0s)
  @is_warning_dismissed = true
}
