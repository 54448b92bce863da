// What's saved. Each tab has its year, and the browser keeps one of the person's own.
import page
import router
import widgets/toasts
import ./rules/keepsake
import ./rules/opening { Found }
import ./rules/year { Year }

// What the browser had just after this tab last asked it to keep a year.
var last_kept: Text? = none
var has_warned = false

pub fn look() -> Found {
  Found {
    in_tab: Storage.get(:session, "year"),
    own_seed: Storage.get(:session, "own seed"),
    link: router.query("year"),
    kept: Storage.get(:local, "year"),
  }
}

pub fn saved_in(area: page.StorageArea) -> Year? { keepsake.relive(try Storage.get(area, "year")) }

pub fn has_another_tab_saved() -> Bool { Storage.get(:local, "year") != @last_kept }

// The tab saves any year, and the browser keeps it too if it's the person's own and they're using
// it.
pub fn save(year: Year, is_own: Bool, is_in_use: Bool) {
  claim before Storage.set(area, _, _) { area == :session or (is_own and is_in_use) }
  claim after Storage.set(_, _, _) returned false { warn_of_loss called }

  text = keepsake.write(year)

  // In this order, a save that's cut short can't pass off a link's year as the person's own.
  is_in_tab = Storage.set(:session, "own seed", if is_own { "{year.seed}" } else { "" })
    and Storage.set(:session, "year", text)
  if not is_in_tab { warn_of_loss() }
  if not (is_own and is_in_use) { return }
  if not Storage.set(:local, "year", text) { warn_of_loss() }
  @last_kept = Storage.get(:local, "year")
}

// There's a save every few seconds, and one warning is enough.
fn warn_of_loss() {
  if @has_warned { return }
  @has_warned = true
  warning = "This browser won't keep the year, so a reload will lose it."
  toasts.show(warning, kind: :warning, duration: 0s)
}
