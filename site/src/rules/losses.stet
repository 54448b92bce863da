// What someone stands to lose, in words.
import ./calendar { date_of }
import ./year { Year }

// `shown` is the year on the screen, and `kept` is the one that the browser has.
pub data Stakes { shown: read Year, is_own: Bool, kept: Year? }

// A new year takes the kept year's place, and a link's year doesn't.
pub fn Stakes.of_leaving(self, is_for_new_year: Bool) -> Text {
  if not is_for_new_year and @kept == @shown {
    return "This browser has kept it, and a new tab will open on it."
  }

  var sentences = List<Text>()
  if @shown.is_over() {
    sentences.push("Only a link that you've copied can bring it back.")
  }

  if is_for_new_year and @kept is some(kept) and not @is_save_of_shown(kept) {
    whose = if @is_own { "Your other year" } else { "Your own year" }
    date = if kept.is_over() { "Midwinter" } else { date_of(kept.tick) }
    sentences.push("{whose}, at {date}, would be lost too, since this browser keeps only one.")
  }

  sentences.join(" ")
}

// The person's own year runs a little ahead of its saves.
fn Stakes.is_save_of_shown(self, saved: Year) -> Bool {
  if not @is_own { return saved == @shown }
  later_orders = @shown.orders.strip_prefix(saved.orders) else return false
  saved.seed == @shown.seed
    and saved.tick <= @shown.tick
    and later_orders.all(order => order.tick >= saved.tick)
}
