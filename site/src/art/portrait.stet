// A brother on his own, for his card.
import browser
import ../rules/cast { Brother }
import ./figures { crown_offset }
import ./hiccups { draw_creature }
import ./monk { Pose, draw_monk }
import ./pen { Pen }

pub fn draw_portrait(canvas: HTMLCanvasElement, brother: Brother, has_hiccup: Bool) {
  pen = Pen.for_canvas(canvas) else return
  pen.start_page(108)
  pen.at((54, 144), () => draw_monk(pen, brother, Pose { gaze: 0.5 }))
  if has_hiccup {
    pen.at((55.0, 144.0 + crown_offset(brother).1), () => draw_creature(pen))
  }
}
