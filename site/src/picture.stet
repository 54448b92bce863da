// The canvas.
import browser
import extra/zoomable { Zoomable }
import widgets/floating
import ./art/frame { page_height, page_width }
import ./art/motion { Point }
import ./art/pointing { Target, target_at }
import ./art/scene { Easel, Overlay }
import ./graphics_reset
import ./rules/calendar { date_of, day_of }
import ./rules/score { Hiccup }
import ./rules/year { Order }
import ./state/commands
import ./state/dialogs
import ./state/frames
import ./state/humming
import ./state/watching

const most_pixels_across = 2800

// Where the pointer is, in the drawing's units.
var pointer: Point? = none
var pointer_in_window: Point = (0, 0)
live pointed_at = if @pointer is some(point) { target_at(watching.viewing, point) } else { none }

// A click goes to what was there when it began, since that may have moved on before it ends.
var pressed: Target? = none

pub view Picture() {
  <Zoomable class="picture" label="A closer look at the abbey" most={4.0}>
    // The row of names does the same job for the keyboard.
    <div
      role="presentation"
      class.over-target={@pointed_at is not none}
      on.pointerdown={
        follow(event)
        @pressed = @pointed_at
      }
      on.pointermove={follow(event)}
      on.pointerleave={@pointer = none}
      on.click={choose_pressed()}
    >
      <canvas
        width="1600"
        height="960"
        role="img"
        aria-label="A cutaway abbey in felt-tip, with its eight brothers and their goose"
        on.mount={await paint(element)}
      ></canvas>
    </div>
  </Zoomable>
  if @pointed_at is some(:note(note)) { <NoteTag note={note}/> }
}

view NoteTag(note: Hiccup) {
  <floating.Panel
    id="note-tag"
    anchor={:point(@pointer_in_window.0, @pointer_in_window.1)}
    placement={floating.Placement { side: :top, align: :center, gap: 28 }}
  >
    <strong>{date_of(note.tick)}</strong>
    <span>{note.who.title()}</span>
  </floating.Panel>
}

fn choose_pressed() {
  match @pressed.take() {
    some(:note(note)) => {
      commands.look_back(day_of(note.tick))
      @pointer = none
    }
    some(:brother(brother)) => if not watching.is_feast { dialogs.choose(brother) }
    none => {}
  }
}

fn follow(event: PointerEvent) {
  scale = page_width / event.width
  @pointer = (event.x * scale, event.y * scale)
  @pointer_in_window = (event.client_x, event.client_y)
}

// All that can make one frame differ from the last.
data Subject { leaps: Int, now: F64, orders: List<Order>, overlay: Overlay, pixels: Int }

fn paint(canvas: HTMLCanvasElement) {
  var easel = Easel.for_canvas(canvas) else return
  graphics_reset.listen(easel)
  loop {
    await paint_until_lost(canvas, edit easel)
    easel = await graphics_reset.recover(easel)
  }
}

fn paint_until_lost(canvas: HTMLCanvasElement, edit easel: Easel) {
  var painted: Subject? = none
  while not frames.is_picture_lost {
    fit_to_screen(canvas)

    // While the year stands still, there's usually nothing new to paint.
    named = if @pointed_at is some(:brother(brother)) { some(brother) } else { none }
    wanted = Subject {
      leaps: watching.leaps,
      now: watching.shown.now(),
      orders: watching.shown.year.orders,
      overlay: Overlay { named, hummed: humming.hummed },
      pixels: canvas.width,
    }

    if painted?.leaps != wanted.leaps { easel.start_afresh() }
    if painted != wanted { easel.paint(watching.viewing, wanted.overlay) }
    painted = wanted
    _ = await Window.next_frame()
  }
}

fn fit_to_screen(canvas: HTMLCanvasElement) {
  pixels = canvas.get_bounding_client_rect().width * window.device_pixel_ratio
  width = pixels.round().to_int_clamped(1, most_pixels_across)
  if canvas.width == width { return }
  canvas.width = width
  canvas.height = (F64(width) * page_height / page_width).ceil().to_int_clamped()
}
