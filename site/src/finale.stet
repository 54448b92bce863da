// What's under the picture once the year is over.
import browser
import widgets/dialog
import widgets/toasts
import ./copier { Copier }
import ./rules/calendar { Season }
import ./rules/keepsake
import ./rules/verse
import ./state/commands
import ./state/sound
import ./state/watching

var uncopied_link: Text? = none

pub view Verse() {
  <p class="verse">
    for season in Season.all {
      <span>{verse.words_for(watching.shown.year.score, season)}</span>
    }
  </p>
}

pub view Encore() {
  <div class="controls encore">
    <button class="offer" on.click={commands.sing_aloud()}>
      if sound.is_audible { "Sing it again" } else { "Sing it aloud" }
    </button>
    <button on.click={commands.look_back(0)}>"Watch this year"</button>
    <button on.click={copy_link()}>"Copy a link to this carol"</button>
    <button on.click={commands.start_over()}>"Another year"</button>
  </div>
  if @uncopied_link is some(link) { <LinkToCopy link={link}/> }
}

// A click outside doesn't close it, since a drag to select the link may well end there.
view LinkToCopy(link: Str) {
  <dialog.AlertDialog aria-label="Copy the link by hand" on.close={@uncopied_link = none}>
    <p>"This browser wouldn't copy it, so here is the link to copy by hand."</p>
    <textarea
      class="uncopied"
      aria-label="The link to this carol"
      rows="3"
      readonly
      autofocus
      value={link}
      on.mount={element.select()}
    ></textarea>
    <button on.click={@uncopied_link = none}>"Done"</button>
  </dialog.AlertDialog>
}

action copy_link() {
  skip if running

  page = "{window.location.origin}{window.location.pathname}"
  link = "{page}?year={keepsake.write(watching.shown.year)}"
  if await Copier.write(link) is :copied {
    toasts.show("Copied. The link opens at this feast.")
  } else {
    @uncopied_link = link
  }
}
