// The canvas.
import browser
import ./art/frame { page_height, page_width }
import ./art/pen { Pen }
import ./art/scene
import ./watching

const most_pixels_across = 2800

pub view Picture() {
  <canvas role="img" aria-label="The abbey" on.mount={await paint(element)}></canvas>
}

fn paint(canvas: HTMLCanvasElement) {
  pen = Pen.for_canvas(canvas) else return
  loop {
    fit_to_screen(canvas)
    scene.draw_scene(pen, watching.playing)
    _ = await Window.next_frame()
  }
}

fn fit_to_screen(canvas: HTMLCanvasElement) {
  pixels = canvas.get_bounding_client_rect().width * window.device_pixel_ratio
  width = pixels.round().to_int_clamped(1, most_pixels_across)
  if canvas.width == width { return }
  canvas.width = width
  canvas.height = (F64(width) * page_height / page_width).ceil().to_int_clamped()
}
