// The Year of the Hiccup. The rules are in rules/, and the drawings are in art/.
import icons { Icon }
import widgets/toasts
import ./picture { Picture }
import ./rules/calendar { date_of, hour_of }
import ./rules/playback { Pace }
import ./watching

view Page() {
  <main>
    <h1 class="sr-only">"The Year of the Hiccup"</h1>
    <div class="picture"><Picture/></div>
    <div class="desk">
      <Date/>
      <Controls/>
    </div>
    <toasts.ToastList/>
  </main>
}

view Date() {
  live tick = watching.playing.year.tick

  <p class="date"><strong>{date_of(@tick)}</strong> <span>{hour_of(@tick).title}</span></p>
}

view Controls() {
  <div class="controls">
    <button
      class="icon"
      aria-label={if watching.is_paused { "Play" } else { "Pause" }}
      on.click={watching.toggle_pause()}
    >
      <Icon name={if watching.is_paused { icons.play } else { icons.pause }}/>
    </button>
    <div class="paces" role="group" aria-label="Pace">
      for pace in Pace.all {
        <button aria-pressed={pace == watching.pace} on.click={watching.set_pace(pace)}>
          {pace.title}
        </button>
      }
    </div>
  </div>
}
