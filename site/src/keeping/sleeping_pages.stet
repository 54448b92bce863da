// Each address that a tab visits is a page of its own, and they all share the tab's save.
//
// A page that's asleep in the tab's history is dropped if it's sent a message, so that Back loads
// it afresh. In Chromium it could otherwise wake with an old copy of the tab's storage.
import browser
import ../rules/opening { TabSave }
import ./stored { Slot }

var tab_name = Slot.tab_name.get() else "{Clock.now()}"
var other_pages = channel_named(@tab_name)

// The tab's save as this page left it.
var left_in_tab: TabSave? = none

// A browser that allows no storage may allow no messages either.
fn channel_named(name: Str) -> BroadcastChannel? {
  BroadcastChannel(name) catch _ { return none }
}

// Saves in the tab, and tells its other pages of any change. Gives false if it's refused.
pub fn save_and_tell(save: TabSave) -> Bool {
  before = stored.tab_save()
  is_named = Slot.tab_name.set(@tab_name)
  is_saved = stored.set_tab_save(save)
  @left_in_tab = stored.tab_save()
  if @left_in_tab != before and @other_pages is some(channel) { channel.post_message(none) }
  is_named and is_saved
}

pub fn has_another_saved() -> Bool { @left_in_tab != stored.tab_save() }
