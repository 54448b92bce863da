// The warning that the browser won't keep the year.
import widgets/toasts
import ../rules/losses { Outcome, Refusal }
import ./stored { Slot }

var warning: Text? = none
var is_dismissed = false

pub fn warn_of_loss(tab: Outcome, browser: Outcome, seed: Int, is_own: Bool) {
  (in_tab, kept) = (Slot.tab_year.get(), Slot.kept_year.get())
  @warning = Refusal { tab, browser, seed, is_own, in_tab, kept }.warning()
}

// There's a save every few seconds, and one warning is enough. Its words follow the latest refusal.
task warn {
  run while not @is_dismissed
  restart on @warning

  words = @warning else return
  _ = await toasts.show_with_button(words, "OK", kind: :warning, duration: 0s)
  @is_dismissed = true
}
