// What's open over the picture.
import widgets/dialog
import ../rules/cast { Brother }

// The brother whose card is open.
pub var chosen: Brother? = none
pub var is_reading = false
var is_asking = false

pub live is_any_open = @chosen is not none or @is_reading or @is_asking

pub fn choose(brother: Brother?) { @chosen = brother }

pub fn set_reading(is_open: Bool) { @is_reading = is_open }

pub fn ask(question: Str, detail: Str, accept: Str, decline: Str) -> Bool {
  @is_asking = true
  agrees = await dialog.confirm(question, detail: detail, accept: accept, decline: decline)
  @is_asking = false
  agrees
}
