// Everything that the page stores. Browsers already hold these keys, so they can't change.
import page
import ../rules/opening { TabSave }

// :local is the browser's storage, and :session is one tab's. A year is stored as its keepsake.
pub table Slot | area: page.StorageArea | key: Str {
  kept_year    | :local                 | "year"
  tab_year     | :session               | "year"
  own_seed     | :session               | "own seed"
  welcome      | :session               | "welcome"
  given_up     | :session               | "given up"
  tab_name     | :session               | "name"
}

pub fn Slot.get(self) -> Text? { Storage.get(@area, @key) }

// Gives false if it's refused.
pub fn Slot.set(self, text: Str?) -> Bool { Storage.set(@area, @key, text) }

pub fn tab_save() -> TabSave {
  TabSave {
    year: Slot.tab_year.get(),
    own_seed: Slot.own_seed.get(),
    is_welcoming: Slot.welcome.get() is not none,
  }
}

// Gives false if any of it is refused.
pub fn set_tab_save(save: TabSave) -> Bool {
  is_welcome_saved = Slot.welcome.set(if save.is_welcoming { "yes" } else { none })

  // In this order, a save that's cut short can't pass off a link's year as the person's own, even
  // if their own was lived again from it and has its seed.
  is_year_saved = if save.own_seed == "" {
    Slot.own_seed.set(save.own_seed) and Slot.tab_year.set(save.year)
  } else {
    Slot.tab_year.set(save.year) and Slot.own_seed.set(save.own_seed)
  }

  is_welcome_saved and is_year_saved
}
