import test_tabs { BrowserTab, css, open_blank_tab, wait }
import ./art/stave
import ./rules/keepsake { relive }
import ./rules/viewing { Viewing }
import ./rules/year { Year }

pub fn year_of(link: Str) -> Year { relive(link) else panic("not a year") }

pub fn viewing_of(link: Str) -> Viewing { Viewing(year_of(link)) }

// Opens the page at a moment of a known year, and pauses it there.
pub fn open_paused(keepsake: Str) -> BrowserTab {
  tab = open_blank_tab()
  tab.set_reduced_motion(true)
  tab.visit("/?year={keepsake}")
  tab.set_frame_rate(4)
  wait(250ms)
  tab
}

pub fn date(tab: BrowserTab) -> List<Text> { tab.texts(css(".date > *")) }

pub fn look_back(tab: BrowserTab, day: Str) {
  tab.click("Chronicle")
  tab.click("Look back at {day}")
}

// Whether the open chronicle has been scrolled to this date.
pub fn is_in_view(tab: BrowserTab, day: Str) -> Bool {
  (page, heading) = (tab.bounding_box(css(".days")), tab.bounding_box(css(".days h3", text: day)))
  page.y <= heading.y and heading.y + heading.height <= page.y + page.height
}

// These take points in the drawing's own units, of which there are 1600 across.
fn on_screen(tab: BrowserTab, units: F64) -> F64 {
  units * tab.bounding_box(css(".picture canvas")).width / 1600.0
}

pub fn point_at_picture(tab: BrowserTab, x: F64, y: F64) {
  tab.point_at(css(".picture canvas"), on_screen(tab, x), on_screen(tab, y))
}

pub fn click_picture(tab: BrowserTab, x: F64, y: F64) {
  point_at_picture(tab, x, y)
  tab.pointer_down()
  tab.pointer_up()
}

// Where a day's note is on the stave.
pub fn note_place(keepsake: Str, day: Int) -> (F64, F64) {
  stave.seat_of(day, year_of(keepsake).score.notes[day].who).point
}

pub fn click_note(tab: BrowserTab, keepsake: Str, day: Int) {
  (x, y) = note_place(keepsake, day)
  click_picture(tab, x, y)
}

// The match is loose enough for the pen's pale streaks, but tells any two brothers apart.
pub fn shows(tab: BrowserTab, x: F64, y: F64, color: Str) -> Bool {
  seen = tab.color_at(css(".picture canvas"), on_screen(tab, x), on_screen(tab, y))
  seen.a > 200 and [(1, seen.r), (3, seen.g), (5, seen.b)].all(((at, level)) => {
    (level - (color[at..at + 2].parse_digits(16) else panic("not a color"))).abs() < 60
  })
}

pub const green = "#2f9e44"
pub const red = "#e8403a"
pub const yellow = "#fcc419"
pub const purple = "#9557d8"
pub const orange = "#fb8420"
pub const blue = "#3574e6"
pub const teal = "#17b8b8"
pub const pink = "#f672b4"
pub const lime = "#d4f52c"

// In the order of `Who.all`.
pub const habits: List<Text> = [green, red, yellow, purple, orange, blue, teal, pink, "#fffdf6"]
