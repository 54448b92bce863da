// What's under the picture once the year is over.
import browser
import widgets/toasts
import ./copier { Copier }
import ./rules/calendar { Season }
import ./rules/keepsake
import ./rules/verse
import ./watching

pub view Verse() {
  <p class="verse">
    for season in Season.all {
      <span>{verse.words_for(watching.playing.year.score, season)}</span>
    }
  </p>
}

pub view Encore() {
  <div class="controls encore">
    <button class="offer" on.click={watching.sing_aloud()}>
      if watching.is_audible { "Sing it again" } else { "Sing it aloud" }
    </button>
    <button on.click={copy_link()}>"Copy a link to this carol"</button>
    <button on.click={watching.start_over()}>"Another year"</button>
  </div>
}

action copy_link() {
  skip if running

  page = "{window.location.origin}{window.location.pathname}"
  if await Copier.write("{page}?year={keepsake.write(watching.playing.year)}") is :copied {
    toasts.show("Copied. The link opens at this feast.")
  } else {
    toasts.show("This browser wouldn't copy it.", kind: :error)
  }
}
