// Puts the whole picture together, from the back to the front.
import ../rules/playback { Playback }
import ./abbey
import ./field
import ./figures
import ./frame { Frame, page_width }
import ./hiccups
import ./landscape
import ./orchard
import ./pen { Pen }
import ./stave
import ./workshops
import ./yard

pub fn draw_scene(pen: Pen, playback: Playback) {
  frame = Frame { year: playback.year, tick: playback.year.tick, now: playback.now() }
  pen.start_page(page_width)
  draw_scenery(pen, frame)
  figures.draw_everyone(pen, frame, playback)
  orchard.draw_harvest(pen, frame)
  pen.wash("#3238d0", 0.22 * frame.darkness())
  landscape.draw_night_sky(pen, frame)
  landscape.draw_weather(pen, frame)
  stave.draw_title(pen)
  stave.draw_stave(pen, frame, playback)
  hiccups.draw_hiccups(pen, frame, playback)
}

fn draw_scenery(pen: Pen, frame: Frame) {
  landscape.draw_sky(pen, frame)
  landscape.draw_day_sky(pen, frame)
  landscape.draw_ground(pen, frame)
  abbey.draw_abbey(pen, frame)
  figures.draw_beds(pen, frame)
  field.draw_soil(pen, frame.season())
  workshops.draw_furniture(pen)
  yard.draw_fixtures(pen, frame.season())
  workshops.draw_workshops(pen, frame)
  yard.draw_yard(pen, frame)
  field.draw_field(pen, frame)
  orchard.draw_orchard(pen, frame)
}
