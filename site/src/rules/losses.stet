// What someone stands to lose, in words.
import ./calendar { date_or_feast }
import ./keepsake
import ./succession { is_later_moment }
import ./viewing { Loss }
import ./year { Year }

// `today` is the tab's year, and `kept` is the one that the browser has.
pub data Stakes { today: read Year, is_own: Bool, kept: Year? }

// A new year takes the kept year's place, and a link's year doesn't.
pub fn Stakes.of_leaving(self, is_for_new_year: Bool) -> Text {
  if not is_for_new_year and @kept == @today {
    return "This browser has kept it, and a new tab will open on it."
  }

  var sentences = List<Text>()
  if @today.is_over() {
    sentences.push("Only a link that you've copied can bring it back.")
  }

  if is_for_new_year and @of_other_year() is some(words) { sentences.push(words) }
  sentences.join(" ")
}

// A year that's lived again takes the kept year's place too.
pub fn Stakes.of_living_again(self, loss: Loss) -> Text {
  lost = "{counted(loss.notes, "note")} and {counted(loss.orders, "order")}"
  var words = "What came after this moment would be lost: {lost}."
  if @of_other_year() is some(more) { words.add(" {more}") }
  words
}

fn counted(number: Int, noun: Str) -> Text {
  if number == 0 { "no {noun}s" } else { number.with_noun(noun, "{noun}s") }
}

// So does a tab's own year, if it's played on.
pub fn of_playing_on(kept: Year) -> Text {
  "Your other year, at {date_or_feast(kept.tick)}, would be lost, since this browser keeps only one."
}

// The kept year, unless it's just a save of the tab's.
pub fn Stakes.other_year(self) -> Year? {
  kept = try @kept
  if @is_save_of_today(kept) { none } else { kept }
}

fn Stakes.of_other_year(self) -> Text? {
  kept = try @other_year()
  whose = if @is_own { "Your other year" } else { "Your own year" }
  "{whose}, at {date_or_feast(kept.tick)}, would be lost too, since this browser keeps only one."
}

// The person's own year runs a little ahead of its saves.
fn Stakes.is_save_of_today(self, saved: Year) -> Bool {
  if @is_own { is_later_moment(@today, saved) } else { saved == @today }
}

// How a save went in one of its two places, the tab and the browser.
pub type Outcome = saved | refused | not_asked

pub fn Outcome.from(is_saved: Bool) -> Outcome {
  if is_saved { :saved } else { :refused }
}

// A save that one or both refused. `in_tab` and `kept` are the keepsakes that they still have.
pub data Refusal {
  tab: Outcome,
  browser: Outcome,
  seed: Int,
  is_own: Bool,
  in_tab: Text?,
  kept: Text?,
}

pub fn Refusal.warning(self) -> Text {
  by_closing = if @is_own { @lost_by_going_back_to(@kept) } else { "it" }
  by_reload = if @in_tab is none { by_closing } else { @lost_by_going_back_to(@in_tab) }
  opening = "This browser won't keep the year"
  match (@tab, @browser) {
    (:saved, :refused) => "{opening}, so closing this tab will lose {by_closing}."
    (:refused, :saved) => "{opening} for this tab, so a reload may lose your place."
    (:refused, :not_asked) if @is_own =>
      "{opening}, so a reload or closing this tab may lose what happens next."
    _ if by_reload == by_closing =>
      "{opening}, so a reload or closing this tab will lose {by_reload}."
    else =>
      "{opening}, so closing this tab will lose {by_closing}, and a reload will lose {by_reload}."
  }
}

fn Refusal.lost_by_going_back_to(self, saved: Text?) -> Text {
  if saved is some(text) and keepsake.has_seed(text, @seed) {
    "everything since its last save"
  } else {
    "it"
  }
}
