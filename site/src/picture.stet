// The canvas.
import browser
import ./art/frame { page_height, page_width }
import ./art/scene { Easel }
import ./watching

const most_pixels_across = 2800

pub view Picture() {
  <canvas role="img" aria-label="The abbey" on.mount={await paint(element)}></canvas>
}

fn paint(canvas: HTMLCanvasElement) {
  var easel = Easel.for_canvas(canvas) else return
  var painted = (-1.0, 0, 0, 0)
  loop {
    fit_to_screen(canvas)

    // While the year stands still, there's usually nothing new to paint.
    year = watching.playing.year
    wanted = (watching.playing.now(), year.seed, Int(year.orders.size), canvas.width)
    if wanted != painted { easel.paint(watching.playing) }
    painted = wanted
    _ = await Window.next_frame()
  }
}

fn fit_to_screen(canvas: HTMLCanvasElement) {
  pixels = canvas.get_bounding_client_rect().width * window.device_pixel_ratio
  width = pixels.round().to_int_clamped(1, most_pixels_across)
  if canvas.width == width { return }
  canvas.width = width
  canvas.height = (F64(width) * page_height / page_width).ceil().to_int_clamped()
}
