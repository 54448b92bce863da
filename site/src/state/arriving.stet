// What the page does as it's opened, by a link or otherwise, or is woken by Back or Forward.
import browser
import router
import widgets/toasts
import ../keeping/sleeping_pages
import ../rules/keepsake
import ./clock
import ./commands
import ./watching

task arrive {
  watching.save_on_opening()
  if not watching.opening.is_kept_unreadable { return }
  toasts.show(
    "The year that this browser kept can't be read, so here is a new one.",
    kind: :warning,
    duration: 0s,
  )
}

// A link is taken out of the address once it's dealt with, or a reload would go back to it.
task follow_link {
  link = router.query("year") else return
  match keepsake.parse(link) {
    none => toasts.show("That link is smudged, so here is a year of your own.", kind: :warning)
    some(linked) if linked == watching.today => {}
    some(linked) => await commands.open_link(linked)
  }

  window.history.replace_state(none, "", window.location.pathname)
}

// Not every browser drops a sleeping page once it's out of date, so Back or Forward may wake one.
task reload_if_stale {
  window.on_pageshow(event => {
    if not (event.persisted and sleeping_pages.has_another_saved()) { return }
    clock.pause()
    window.location.reload()
  })

  await until false
}
