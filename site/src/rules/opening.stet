// Which year the page opens on.
import ./keepsake
import ./year { Year }

// What a tab needs to open as it was. `own_seed` is the seed of its year if that's the person's
// own, and is empty if it came from a link.
pub data TabSave { year: Text?, own_seed: Text?, is_welcoming: Bool }

// What's in the tab's storage, the address and the browser's storage.
pub data Found { tab: TabSave, link: Text?, kept: Text? }

pub type Source = tab | link | kept | new

pub data Opening {
  year: Year,
  source: Source,
  is_own: Bool = true,
  is_paused: Bool = false,
  is_welcoming: Bool = false,
  is_kept_unreadable: Bool = false,
}

fn year_in(text: Text?) -> Year? { keepsake.parse(try text) }

pub fn Found.opening(self, new_seed: Int) -> Opening {
  // The tab's year comes first, then a link's, and then the one that the browser kept.
  claim if year_in(@tab.year) is some(year) {
    result.source == :tab and result.year == year
  } else if year_in(@link) is some(year) {
    result.source == :link and result.year == year and not result.is_own
  } else if year_in(@kept) is some(year) {
    result.source == :kept and result.year == year and result.is_own and result.is_paused
  } else {
    result.source == :new and result.year.tick == 0 and result.is_own and not result.is_paused
  }

  // Opening the page neither begins a year that would replace the kept one, nor sets one playing.
  claim if year_in(@kept) is some(kept) and result.is_own and result.year != kept {
    result.source != :new and result.is_paused
  }

  // The welcome is for the kept year, and outlasts a reload. No year plays beneath it.
  claim result.is_welcoming
    == (result.source == :kept or (result.source == :tab and @tab.is_welcoming))
  claim if result.is_welcoming { result.is_paused }

  if year_in(@tab.year) is some(year) {
    // An older page didn't say whose it was, but only made links to finished years.
    is_own = if @tab.own_seed is some(seed) { seed == "{year.seed}" } else { not year.is_over() }
    is_paused = @tab.is_welcoming or (is_own and @kept is not none and @kept != @tab.year)
    return Opening { year, source: :tab, is_own, is_paused, is_welcoming: @tab.is_welcoming }
  }

  if year_in(@link) is some(year) { return Opening { year, source: :link, is_own: false } }
  if year_in(@kept) is some(year) {
    return Opening { year, source: :kept, is_paused: true, is_welcoming: true }
  }

  Opening { year: Year(new_seed), source: :new, is_kept_unreadable: @kept is not none }
}
