// The canvas.
import browser
import extra/zoomable { Zoomable }
import ./art/frame { page_height, page_width }
import ./art/motion { Point }
import ./art/scene { Easel, Overlay }
import ./rules/cast { Brother }
import ./rules/year { Order }
import ./watching

const most_pixels_across = 2800

// Where the pointer is, in the drawing's units.
var pointer: Point? = none
live pointed_at = if @pointer is some((x, y)) { watching.playing.brother_at(x, y) } else { none }

// A click goes to whoever was there when it began, since he may have walked on before it ends.
var pressed: Brother? = none

pub view Picture() {
  <Zoomable class="picture" label="A closer look at the abbey" most={4.0}>
    // The row of names does the same job for the keyboard.
    <div
      role="presentation"
      class.over-brother={@pointed_at is not none}
      on.pointerdown={
        follow(event)
        @pressed = @pointed_at
      }
      on.pointermove={follow(event)}
      on.pointerleave={@pointer = none}
      on.click={if not watching.is_feast { watching.choose(@pressed) }}
    >
      <canvas
        width="1600"
        height="960"
        role="img"
        aria-label="A cutaway abbey in felt-tip, with its eight brothers and their goose"
        on.mount={await paint(element)}
      ></canvas>
    </div>
  </Zoomable>
}

fn follow(event: PointerEvent) {
  scale = page_width / event.width
  @pointer = (event.x * scale, event.y * scale)
}

// All that can make one frame differ from the last.
data Subject { leaps: Int, now: F64, orders: List<Order>, overlay: Overlay, pixels: Int }

fn paint(canvas: HTMLCanvasElement) {
  var easel = Easel.for_canvas(canvas) else return
  var painted: Subject? = none
  loop {
    fit_to_screen(canvas)

    // While the year stands still, there's usually nothing new to paint.
    wanted = Subject {
      leaps: watching.leaps,
      now: watching.playing.now(),
      orders: watching.playing.year.orders,
      overlay: Overlay { named: @pointed_at, hummed: watching.hummed },
      pixels: canvas.width,
    }

    if painted?.leaps != wanted.leaps { easel.start_afresh() }
    if painted != wanted { easel.paint(watching.viewing, wanted.overlay) }
    painted = wanted
    _ = await Window.next_frame()
  }
}

fn fit_to_screen(canvas: HTMLCanvasElement) {
  pixels = canvas.get_bounding_client_rect().width * window.device_pixel_ratio
  width = pixels.round().to_int_clamped(1, most_pixels_across)
  if canvas.width == width { return }
  canvas.width = width
  canvas.height = (F64(width) * page_height / page_width).ceil().to_int_clamped()
}
