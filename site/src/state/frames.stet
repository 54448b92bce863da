// The browser's frames, by which both the year and the humming keep time.
import browser

// A hidden tab gets no frames, so a long gap counts as a short one, and no day passes unwatched.
const longest_frame_ms = 250.0

// No time passes while the browser can't draw.
pub var is_picture_lost = false

pub fn set_picture_lost(is_lost: Bool) { @is_picture_lost = is_lost }

// `pass` is given the seconds since the last frame.
pub fn each_frame(pass: fn(F64)) {
  var last_frame = await Window.next_frame()
  loop {
    now = await Window.next_frame()
    pass(min(now - last_frame, longest_frame_ms) / 1000.0)
    last_frame = now
  }
}
