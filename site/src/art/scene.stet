// Puts the whole picture together, from the back to the front.
import browser
import ../rules/calendar { Season, day_of_season }
import ../rules/cast { Brother }
import ../rules/choir { Choir }
import ../rules/viewing { Viewing }
import ./abbey
import ./feast
import ./field
import ./figures
import ./frame { Frame, page_width }
import ./hiccups
import ./hindsight
import ./landscape
import ./motion { ease, ramp }
import ./orchard
import ./pen { Pen }
import ./stave
import ./workshops
import ./yard

// What's drawn besides the year: whose name is shown, and how far any humming has got.
pub data Overlay { named: Brother?, hummed: F64? }

// All that the backdrop depends on.
data Setting { season: Season, choir: Choir, pixels: Int }

// What seldom changes is kept on spare sheets, `backdrop` and `margin`. A third has the last frame
// of the season that's just ended, which fades into the new one.
pub type Easel {
  pen: Pen,
  backdrop: Pen,
  margin: Pen,
  afterimage: Pen,
  setting: Setting? = none,
  has_afterimage: Bool = false,
}

pub fn Easel.for_canvas(canvas: HTMLCanvasElement) -> Easel? {
  Easel.for_sheets([canvas, spare_sheet(), spare_sheet(), spare_sheet()])
}

// It isn't on the page.
fn spare_sheet() -> HTMLCanvasElement { document.create_element("canvas") }

// The sheets are in the order that `sheets` gives, and each gets a new pen.
pub fn Easel.for_sheets(sheets: [HTMLCanvasElement]) -> Easel? {
  Easel {
    pen: try Pen.for_canvas(sheets[0]),
    backdrop: try Pen.for_canvas(sheets[1]),
    margin: try Pen.for_canvas(sheets[2]),
    afterimage: try Pen.for_canvas(sheets[3]),
  }
}

pub fn Easel.sheets(self) -> List<HTMLCanvasElement> {
  [@pen, @backdrop, @margin, @afterimage].map(pen => pen.sheet())
}

// After a leap in time, nothing of the last frame may fade into the next.
pub fn Easel.start_afresh(edit self) { @setting = none }

pub fn Easel.paint(edit self, viewing: Viewing, overlay: Overlay) {
  playback = viewing.shown()
  frame = Frame { year: playback.year, tick: playback.year.tick, now: playback.now() }
  @prepare(frame)
  pen = @pen
  pen.start_page(page_width)
  landscape.draw_sky(pen, frame)
  landscape.draw_sun_and_clouds(pen, frame)
  pen.paste(@backdrop)
  workshops.draw_workshops(pen, frame)
  yard.draw_yard(pen, frame)
  field.draw_field(pen, frame)
  orchard.draw_orchard(pen, frame)
  if playback.year.is_over() {
    paint_feast(pen, frame, playback.part)
  } else {
    @paint_day(frame, viewing, overlay)
  }

  if overlay.named is some(brother) { figures.draw_name_tag(pen, brother, playback) }
}

fn Easel.paint_day(self, frame: Frame, viewing: Viewing, overlay: Overlay) {
  playback = viewing.shown()
  figures.draw_everyone(@pen, frame, playback)
  orchard.draw_harvest(@pen, frame)
  draw_night_and_weather(@pen, frame)
  if viewing.past is not none { hindsight.draw_as_photograph(@pen) }
  @pen.paste(@margin)
  if @has_afterimage and day_of_season(frame.tick) == 0 {
    @pen.faded(1.0 - ramp(frame.time_of_day(), 0.0, 10.0), () => @pen.paste(@afterimage))
  }

  stave.draw_later_notes(@pen, viewing.later_notes())
  stave.draw_notes(@pen, frame, playback, overlay.hummed)
  if viewing.marked() is some(hiccup) { hindsight.draw_mark(@pen, hiccup, frame, playback) }
  hiccups.draw_hiccups(@pen, frame, playback)
}

fn paint_feast(pen: Pen, frame: Frame, time: F64) {
  pen.wash("#241a66", 0.42 * ramp(time, 0.0, 30.0))
  draw_night_and_weather(pen, frame)
  pen.at((465.0 * ease(ramp(time, 14.0, 44.0)), 0), () => stave.draw_title(pen))
  feast.draw_feast(pen, frame, time)
}

fn Easel.prepare(edit self, frame: Frame) {
  setting = Setting {
    season: frame.season(),
    choir: frame.year.choir,
    pixels: @pen.pixels_across(),
  }

  if @setting == setting { return }
  @has_afterimage = @setting is some(before) and Int(before.season) + 1 == Int(setting.season)
  if @has_afterimage {
    @afterimage.match_size(@pen)
    @afterimage.paste(@pen)
  }

  @setting = setting
  @backdrop.match_size(@pen)
  draw_backdrop(@backdrop, frame)
  @margin.match_size(@pen)
  @margin.start_page(page_width)
  stave.draw_title(@margin)
  stave.draw_stave(@margin)
}

fn draw_backdrop(pen: Pen, frame: Frame) {
  pen.start_page(page_width)
  landscape.draw_ground(pen, frame)
  abbey.draw_abbey(pen, frame)
  figures.draw_beds(pen, frame)
  workshops.draw_furniture(pen)
  field.draw_soil(pen, frame.season())
  yard.draw_fixtures(pen, frame.season())
}

fn draw_night_and_weather(pen: Pen, frame: Frame) {
  pen.wash("#3238d0", 0.22 * frame.darkness())
  landscape.draw_moon_and_stars(pen, frame)
  landscape.draw_weather(pen, frame)
}
