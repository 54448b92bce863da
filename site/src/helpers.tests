// Every helper that more than one file of tests uses.
import test_tabs { BrowserTab, css, open_blank_tab, wait }
import ./art/stave
import ./rules/keepsake
import ./rules/viewing { Viewing }
import ./rules/year { Year }

pub fn year_of(link: Str) -> Year { keepsake.parse(link) else panic("not a year") }

pub fn viewing_of(link: Str) -> Viewing { Viewing(year_of(link)) }

// Opening the page.

// These are windows' sizes. A small one is quicker to paint.
pub const phone = (320, 700)
pub const laptop = (1280, 800)

// With `is_still` it asks for reduced motion, so the page waits. Otherwise the page decides.
pub fn open(address: Str, window: (Int, Int) = phone, is_still: Bool = false) -> BrowserTab {
  tab = open_blank_tab()
  if is_still { tab.set_reduced_motion(true) }
  tab.resize(window.0, window.1)
  tab.visit(address)
  tab.set_frame_rate(4)
  tab
}

// Opens the page at a link's moment, and waits there until it's painted.
pub fn open_paused(link: Str, window: (Int, Int) = laptop) -> BrowserTab {
  tab = open("/?year={link}", window: window, is_still: true)
  wait(250ms)
  tab
}

// Has a browser keep this text, as if from an earlier visit.
pub fn leave_behind(text: Str) {
  tab = open_blank_tab()
  tab.store(:local, "year", text)
  tab.close()
}

// Opens a tab on one year, and then has the browser keep another.
pub fn open_old_tab(own: Str, other: Str) -> BrowserTab {
  leave_behind(own)
  tab = open("/")
  tab.store(:local, "year", other)
  tab
}

// Reading the page.

pub const welcome = "This is the year you left."

pub fn date(tab: BrowserTab) -> List<Text> { tab.texts(css(".date > *")) }

pub fn is_unasked(tab: BrowserTab) -> Bool { tab.count(css("dialog")) == 0 }

pub fn kept_save(tab: BrowserTab) -> Text? { tab.stored(:local, "year") }

// They're in the order of their stalls.
pub fn sufferers(tab: BrowserTab) -> List<Text> { tab.texts(css(".choir li:has(.bubble) .name")) }

// The day, the hour and the seating are enough to tell these tests' years apart.
pub fn scene(tab: BrowserTab) -> List<Text> {
  tab.texts(css(".date > *, .choir .name, .verse span"))
}

// What someone who came back now would see.
pub fn scene_on_return() -> List<Text> {
  tab = open("/")
  seen = scene(tab)
  tab.close()
  seen
}

pub fn chronicle(tab: BrowserTab) -> List<Text> {
  tab.click("Chronicle")
  lines = tab.texts(css(".days li"))
  tab.click("Close the book")
  lines
}

// Whether the open chronicle has been scrolled to this date.
pub fn is_in_view(tab: BrowserTab, day: Str) -> Bool {
  (page, heading) = (tab.bounding_box(css(".days")), tab.bounding_box(css(".days h3", text: day)))
  page.y <= heading.y and heading.y + heading.height <= page.y + page.height
}

// Using its controls.

pub fn pause(tab: BrowserTab) {
  if tab.is_visible("Pause") { tab.click("Pause") }
}

pub fn watch(tab: BrowserTab, time: Duration) {
  if tab.is_visible("Play") { tab.click("Play") }
  wait(time)
  tab.click("Pause")
}

pub fn move_hugo(tab: BrowserTab) {
  tab.click("Hugo")
  tab.click(css(".stalls > :nth-child(1 of :enabled)"))
}

pub fn ask_to_begin(tab: BrowserTab) {
  tab.click("Chronicle")
  tab.click(css(".book button", text: "Begin a new year"))
}

pub fn look_back(tab: BrowserTab, day: Str) {
  tab.click("Chronicle")
  tab.click("Look back at {day}")
}

// The picture. These take points in the drawing's own units, of which there are 1600 across.

fn on_screen(tab: BrowserTab, units: F64) -> F64 {
  units * tab.bounding_box(css(".picture canvas")).width / 1600.0
}

pub fn point_at_picture(tab: BrowserTab, x: F64, y: F64) {
  tab.point_at(css(".picture canvas"), on_screen(tab, x), on_screen(tab, y))
}

pub fn click_picture(tab: BrowserTab, x: F64, y: F64) {
  point_at_picture(tab, x, y)
  tab.pointer_down()
  tab.pointer_up()
}

// Where a day's note is on the stave.
pub fn note_place(link: Str, day: Int) -> (F64, F64) {
  stave.seat_of(day, year_of(link).score.notes[day].who).point
}

pub fn click_note(tab: BrowserTab, link: Str, day: Int) {
  (x, y) = note_place(link, day)
  click_picture(tab, x, y)
}

// The match is loose enough for the pen's pale streaks, but tells any two brothers apart.
pub fn shows(tab: BrowserTab, x: F64, y: F64, color: Str) -> Bool {
  seen = tab.color_at(css(".picture canvas"), on_screen(tab, x), on_screen(tab, y))
  seen.a > 200 and [(1, seen.r), (3, seen.g), (5, seen.b)].all(((at, level)) => {
    (level - (color[at..at + 2].parse_digits(16) else panic("not a color"))).abs() < 60
  })
}

pub const green = "#2f9e44"
pub const red = "#e8403a"
pub const yellow = "#fcc419"
pub const purple = "#9557d8"
pub const orange = "#fb8420"
pub const blue = "#3574e6"
pub const teal = "#17b8b8"
pub const pink = "#f672b4"
pub const white = "#fffdf6"
pub const lime = "#d4f52c"

// In the order of `Who.all`.
pub const habits: List<Text> = [green, red, yellow, purple, orange, blue, teal, pink, white]
