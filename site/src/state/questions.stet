// Every question that's asked before a year is lost.
import ../keeping/keeping
import ../rules/calendar { date_of }
import ../rules/losses { Stakes, of_playing_on }
import ../rules/year { Year }
import ./dialogs
import ./watching

// What the person wants to do.
pub table Intent | accept: Str     | decline: Str       | replaces_kept: Bool {
  play_on        | "Play this one" | "Keep the other"   | true
  open_link      | "Open the link" | "Keep this one"    | false
  begin_again    | "Begin again"   | "Keep this one"    | true
  live_again     | "Live it again" | "Keep it as it is" | true
}

// `other_year` is the kept year that a yes would lose. The words only give its date, but a yes is
// about that very year.
data Question { title: Text, detail: Text, other_year: Year? }

// Gives false if the person would rather keep what they'd lose. Another tab may change the kept
// year behind a question, so a yes only counts if the question would still be the same.
pub fn is_agreed(intent: Intent) -> Bool {
  var asked = question_before(intent, keeping.kept_year()) else return true
  loop {
    if not await dialogs.ask(asked.title, asked.detail, intent.accept, intent.decline) {
      return false
    }

    kept = keeping.kept_year()
    now = question_before(intent, kept) else return true
    if now == asked {
      if intent.replaces_kept and kept is some(year) { keeping.give_up(year) }
      return true
    }

    asked = now
  }
}

// Playing on needs no question if it would lose nothing. The others always have one.
fn question_before(intent: Intent, kept: Year?) -> Question? {
  if intent == :play_on and not keeping.would_lose(watching.today, try kept) { return none }
  stakes = Stakes { today: watching.today, is_own: watching.is_own, kept }
  (title, detail): (Text, Text) = match intent {
    :play_on => ("Play this year in place of the other?", of_playing_on(try kept))
    :open_link => (title_for_leaving(), stakes.of_leaving(is_for_new_year: false))
    :begin_again => (title_for_leaving(), stakes.of_leaving(is_for_new_year: true))
    :live_again => (
      "Live the year again from {date_of(watching.shown.year.tick)}?",
      stakes.of_living_again(watching.viewing.loss()),
    )
  }

  Question {
    title,
    detail,
    other_year: if intent.replaces_kept { stakes.other_year() } else { none },
  }
}

fn title_for_leaving() -> Text {
  if watching.today.is_over() {
    "Leave this carol behind?"
  } else {
    "Leave this year's carol unfinished?"
  }
}
