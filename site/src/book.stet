// The chronicle, open for reading.
import icons { Icon }
import widgets/dialog
import ./art/colors { color_of }
import ./rules/calendar { date_of, day_of, ticks_per_day }
import ./rules/chronicle
import ./state/commands
import ./state/dialogs
import ./state/watching

pub view Book() {
  // The focus goes there too, so that a keyboard or a screen reader starts from the same day.
  task open_at_the_day_on_the_screen {
    heading = "day-{day_of(watching.shown.year.tick)}"
    Window.focus(heading)
    Window.scroll_to(heading)
  }

  <dialog.Dialog class="book" aria-label="The chronicle" on.close={dialogs.set_reading(false)}>
    <h2>"The chronicle"</h2>
    <button class="icon close" aria-label="Close the book" on.click={dialogs.set_reading(false)}>
      <Icon name={icons.x}/>
    </button>
    <div class="days" tabindex="0">
      for day in 0..=day_of(watching.today.tick) { <Day day={day}/> }
    </div>
    <button on.click={commands.start_over()}>"Begin a new year"</button>
  </dialog.Dialog>
}

view Day(day: Int) {
  live entries = chronicle.entries_for(watching.today, day)
  live date = date_of(day * ticks_per_day)

  <div class="day">
    <h3 id="day-{day}" tabindex="-1">{@date}</h3>
    if day < watching.today.carol().size {
      <button aria-label="Look back at {@date}" on.click={commands.look_back(day)}>
        "Look back"
      </button>
    }
  </div>
  if @entries.is_empty() { <p>"Nothing to report yet."</p> }
  <ul>
    for i, entry in @entries key i {
      <li style.--habit={color_of(entry.who)}>{entry.words}</li>
    }
  </ul>
}
