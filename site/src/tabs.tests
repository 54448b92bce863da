// Helpers for the tests of what's saved.
import test_tabs { BrowserTab, css, open_blank_tab, wait }

pub const welcome = "This is the year you left."

// This doesn't ask for reduced motion, so the page decides whether to play. A small window is
// quicker to paint.
pub fn open(address: Str) -> BrowserTab {
  tab = open_blank_tab()
  tab.resize(320, 700)
  tab.visit(address)
  tab.set_frame_rate(4)
  tab
}

// The day, the hour and the seating are enough to tell these tests' years apart.
pub fn scene(tab: BrowserTab) -> List<Text> {
  tab.texts(css(".date > *, .choir .name, .verse span"))
}

pub fn pause(tab: BrowserTab) {
  if tab.is_visible("Pause") { tab.click("Pause") }
}

pub fn watch(tab: BrowserTab, time: Duration) {
  if tab.is_visible("Play") { tab.click("Play") }
  wait(time)
  tab.click("Pause")
}

pub fn move_hugo(tab: BrowserTab) {
  tab.click("Hugo")
  tab.click(css(".stalls > :nth-child(1 of :enabled)"))
}

pub fn ask_to_begin(tab: BrowserTab) {
  tab.click("Chronicle")
  tab.click(css(".book button", text: "Begin a new year"))
}

// What someone who came back now would see.
pub fn scene_on_return() -> List<Text> {
  tab = open("/")
  seen = scene(tab)
  tab.close()
  seen
}

pub fn chronicle(tab: BrowserTab) -> List<Text> {
  tab.click("Chronicle")
  lines = tab.texts(css(".days li"))
  tab.click("Close the book")
  lines
}

// Has a browser keep this text, as if from an earlier visit.
pub fn leave_behind(text: Str) {
  tab = open_blank_tab()
  tab.store(:local, "year", text)
  tab.close()
}
