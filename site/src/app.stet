// The Year of the Hiccup. The rules are in rules/, the drawings in art/, what the page knows in
// state/ and what it saves in keeping/.
import icons { Icon }
import widgets/dialog
import widgets/toasts
import ./book { Book }
import ./card { Card, ChoirRow }
import ./copier { BrowserClipboard, Copier }
import ./finale { Encore, Verse }
import ./keeping/keeping
import ./picture { Picture }
import ./rules/calendar { date_of, date_or_feast, hour_of }
import ./rules/chronicle
import ./rules/playback { Pace }
import ./rules/viewing { Viewing }
import ./speaker { Speaker, WebAudio }
import ./state/arriving  // Its tasks start with the page.
import ./state/clock
import ./state/commands
import ./state/dialogs
import ./state/humming
import ./state/sound
import ./state/watching

with Copier = BrowserClipboard {}
with Speaker = WebAudio {}

// A year is only put on as the page opens and looks for the one that it kept, or after asking.
claim before Viewing.new(_) { keeping.look called or dialog.confirm returned true }

// It's only lived again after a yes.
claim before Viewing.live_again(_) { dialog.confirm returned true }

// The same goes for giving up the kept year.
claim before keeping.give_up(_) { dialog.confirm returned true }

// Every save goes through the one function that claims to spare the kept year, and to warn if it's
// refused.
claim never uses Storage.set except [keeping.save]

view Page() {
  // It takes the focus when the button that had it goes.
  <main tabindex="-1">
    <h1 class="sr-only">"The Year of the Hiccup"</h1>
    if watching.is_looking_back { <LookingBack/> } else if watching.is_welcoming { <Welcome/> }
    <Picture/>
    <div class="desk">
      <Date/>
      <div class="news" role="status">
        if watching.is_feast { <Verse/> } else { <p>{chronicle.latest(watching.shown.year)}</p> }
      </div>
      <Controls/>
    </div>
    <div class="desk">
      if watching.is_feast {
        <Encore/>
      } else {
        <ChoirRow/>
        <p class="hint">
          if watching.viewing.marked() is some(hiccup) {
            <strong>"This hiccup won {hiccup.who.title()} the day's note."</strong>
          } else if watching.shown.year.outbreak.has(:goose) {
            "The goose has the hiccup, and there is no cure for a goose."
          } else if watching.is_looking_back {
            "This is the past, so no cure or move can be ordered."
          } else {
            "Click a brother to offer him a cure, or to move him to another stall."
          }
        </p>
      }
    </div>
    if dialogs.chosen is some(brother) { <Card brother={brother}/> }
    if dialogs.is_reading { <Book/> }
    <dialog.ConfirmDialog/>
    <toasts.ToastList/>
  </main>
}

view Welcome() {
  <div class="desk banner welcome">
    <p>"This is the year you left."</p>
    <button class="offer" on.click={commands.play_on(clock.pace)}>"Carry on"</button>
    <button on.click={commands.start_over()}>"Begin a new one"</button>
  </div>
}

view LookingBack() {
  <div class="desk banner">
    <p role="status">"You're looking back. Today is {date_or_feast(watching.today.tick)}."</p>
    <button class="offer" on.click={commands.back_to_today()}>"Back to today"</button>
    <button on.click={commands.live_again()}>"Live it again from here"</button>
  </div>
}

view Date() {
  live tick = watching.shown.year.tick

  <p class="date">
    if watching.is_feast {
      <strong>"Midwinter"</strong>
      <span>"The feast"</span>
    } else {
      <strong>{date_of(@tick)}</strong>
      <span>{hour_of(@tick).title}</span>
    }
  </p>
}

view Controls() {
  <div class="controls">
    <button
      class="icon"
      aria-label={if clock.is_paused { "Play" } else { "Pause" }}
      on.click={if clock.is_paused { commands.play_on(clock.pace) } else { clock.pause() }}
    >
      <Icon name={if clock.is_paused { icons.play } else { icons.pause }}/>
    </button>
    <div class="paces" role="group" aria-label="Pace" hidden={watching.is_feast}>
      for pace in Pace.all {
        <button aria-pressed={pace == clock.pace} on.click={commands.play_on(pace)}>
          {pace.title}
        </button>
      }
    </div>
    <button aria-pressed={sound.is_audible} on.click={sound.set_audible(not sound.is_audible)}>
      <Icon name={if sound.is_audible { icons.volume_2 } else { icons.volume_x }}/>
      "Sound"
    </button>
    if not watching.is_feast { <Hum/> }
    <button on.click={dialogs.set_reading(true)}>"Chronicle"</button>
  </div>
}

view Hum() {
  <button
    class="hum"
    disabled={watching.is_looking_back or watching.today.carol().is_empty()}
    on.click={if humming.is_humming { humming.stop() } else { humming.start() }}
  >
    if humming.is_humming { "Stop humming" } else { "Hum it so far" }
  </button>
}
