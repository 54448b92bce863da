// When the browser resets its graphics, it wipes the easel's sheets and spoils its pens' streaks.
import browser
import ./art/scene { Easel }
import ./state/frames

// They go and come back one at a time.
var lost_sheets = Set<Int>()

pub fn listen(easel: Easel) {
  for number, sheet in easel.sheets() {
    sheet.on_contextlost(_ => {
      @lost_sheets.add(number)
      frames.set_picture_lost(true)
    })

    sheet.on_contextrestored(_ => _ = @lost_sheets.swap_remove(number))
  }
}

// Waits until every sheet is back, and gives an easel that has them with new pens.
pub fn recover(easel: Easel) -> Easel {
  loop {
    if @lost_sheets.is_empty() and Easel.for_sheets(easel.sheets()) is some(mended) {
      frames.set_picture_lost(false)
      return mended
    }

    _ = await Window.next_frame()
  }
}
