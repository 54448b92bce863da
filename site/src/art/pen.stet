// A felt-tip pen. Its lines wobble, and its coloring is streaky.
import browser
import math { tau }
import ./colors { ink }
import ./motion { Point, between, noise, scatter }

const streaks_size = 192

pub type Pen { paper: CanvasRenderingContext2D, streaks: CanvasPattern }

pub fn Pen.for_canvas(canvas: HTMLCanvasElement) -> Pen? {
  paper = try canvas.get_context("2d")
  Pen { paper, streaks: try paper.create_pattern(try streaks_tile(), "repeat") }
}

pub fn Pen.sheet(self) -> HTMLCanvasElement { @paper.canvas }

pub fn Pen.pixels_across(self) -> Int { @paper.canvas.width }

pub fn Pen.match_size(self, other: Pen) {
  @paper.canvas.width = other.paper.canvas.width
  @paper.canvas.height = other.paper.canvas.height
}

// Lays a sheet of the same size over this one.
pub fn Pen.paste(self, other: Pen) {
  @paper.save()
  @paper.reset_transform()
  @paper.draw_image(other.paper.canvas, 0, 0)
  @paper.restore()
}

// Pale slanting strokes, which are laid over each flat color so that it looks colored in by hand.
fn streaks_tile() -> OffscreenCanvas? {
  tile = OffscreenCanvas(streaks_size, streaks_size)
  paper = try tile.get_context("2d")
  size = F64(streaks_size)
  paper.line_cap = :round
  for i in 0..60 {
    (x, y) = (scatter(i, 0.0, size), scatter(i, 1.0, size))
    paper.stroke_style = "rgb(255 255 255 / {scatter(i, 0.06, 0.2)})"
    paper.line_width = scatter(i, 1.5, 6.0)

    // Each is repeated across the tile's edges, so that the tiles join up.
    for (left, top) in [(x, y), (x - size, y), (x, y - size), (x - size, y - size)] {
      paper.begin_path()
      paper.move_to(left + scatter(i, 28.0, 40.0), top + 4.0)
      paper.line_to(left + 4.0, top + 70.0)
      paper.stroke()
    }
  }

  tile
}

// Wipes the canvas, and fits a page of this width to it.
pub fn Pen.start_page(self, width: F64) {
  scale = F64(@paper.canvas.width) / width
  @paper.set_transform(scale, 0, 0, scale, 0, 0)
  @paper.clear_rect(0, 0, width, width)
  @paper.line_cap = :round
  @paper.line_join = :round
}

// Draws around a new origin.
pub fn Pen.at(
  self,
  origin: Point,
  scale: F64 = 1.0,
  turn: F64 = 0.0,
  flip: Bool = false,
  draw: fn(),
) {
  @paper.save()
  @paper.translate(origin.0, origin.1)
  @paper.scale(if flip { -scale } else { scale }, scale)
  @paper.rotate(turn)
  draw()
  @paper.restore()
}

pub fn Pen.faded(self, opacity: F64, draw: fn()) {
  if opacity <= 0.001 { return }
  before = @paper.global_alpha
  @paper.global_alpha = before * min(opacity, 1.0)
  draw()
  @paper.global_alpha = before
}

pub fn Pen.line(self, points: [Point], color: Str = ink, width: F64 = 5.0) {
  @trace_corners(points)
  @stroke(color, width)
}

pub fn Pen.curve(self, points: [Point], color: Str = ink, width: F64 = 5.0) {
  @trace_smoothly(points, is_closed: false)
  @stroke(color, width)
}

// For this and the other filled shapes, a width of 0 leaves out the outline.
pub fn Pen.shape(self, points: [Point], color: Str, width: F64 = 5.0) {
  var closed: List<Point> = points
  closed.push(points[0])
  @trace_corners(closed)
  @color_in(color, width)
}

pub fn Pen.blob(self, points: [Point], color: Str, width: F64 = 5.0) {
  @trace_smoothly(points, is_closed: true)
  @color_in(color, width)
}

pub fn Pen.box(self, corner: Point, across: F64, down: F64, color: Str, width: F64 = 5.0) {
  (x, y) = corner
  @shape([(x, y), (x + across, y), (x + across, y + down), (x, y + down)], color, width: width)
}

pub fn Pen.oval(self, center: Point, across: F64, down: F64, color: Str, width: F64 = 4.0) {
  rim = List.filled_by(8, i => {
    (angle, bulge) = (F64(i) * tau / 8.0, 0.96 + 0.09 * noise(across + F64(i)))
    (center.0 + angle.cos() * across * bulge, center.1 + angle.sin() * down * bulge)
  })

  @blob(rim, color, width: width)
}

// A window or a doorway, which stands on `foot`.
pub fn Pen.arch(self, foot: Point, across: F64, height: F64, color: Str, width: F64 = 5.0) {
  (x, y, half) = (foot.0, foot.1, across / 2.0)
  (top, shoulder) = (y - height, y - height + half * 1.2)
  @trace_corners([(x + half, shoulder), (x + half, y), (x - half, y), (x - half, shoulder)])
  @paper.quadratic_curve_to(x - half, top + half * 0.3, x, top)
  @paper.quadratic_curve_to(x + half, top + half * 0.4, x + half, shoulder)
  @color_in(color, width)
}

// A shape with a scalloped edge, for a cloud or a mass of leaves.
pub fn Pen.puff(self, center: Point, across: F64, down: F64, color: Str, width: F64 = 4.5) {
  (x, y) = center
  @paper.begin_path()
  @paper.move_to(x + across * 0.85, y)
  for i in 1..=9 {
    (middle, end) = ((F64(i) - 0.5) * tau / 9.0, F64(i) * tau / 9.0)
    bulge = 1.15 + 0.25 * noise(across + F64(i))
    @paper.quadratic_curve_to(
      x + middle.cos() * across * bulge,
      y + middle.sin() * down * bulge,
      x + end.cos() * across * 0.85,
      y + end.sin() * down * 0.8,
    )
  }

  @color_in(color, width)
}

pub fn Pen.dot(self, center: Point, radius: F64, color: Str = ink) {
  @paper.begin_path()
  @paper.arc(center.0, center.1, radius, 0, tau)
  @paper.fill_style = color
  @paper.fill()
}

// Short strokes that point away from `center`.
pub fn Pen.rays(
  self,
  center: Point,
  inner: F64,
  outer: F64,
  color: Str,
  count: Int = 10,
  width: F64 = 5.0,
) {
  @paper.begin_path()
  for i in 0..count {
    angle = F64(i) * tau / F64(count) + 0.2
    @paper.move_to(center.0 + angle.cos() * inner, center.1 + angle.sin() * inner)
    @paper.line_to(center.0 + angle.cos() * outer, center.1 + angle.sin() * outer)
  }

  @stroke(color, width)
}

// One pass of the broadest marker. Passes that overlap leave darker bands.
pub fn Pen.swipe(self, left: F64, right: F64, y: F64, color: Str) {
  start = (left + 26.0 * noise(y), y + 5.0 * noise(y + 1.0))
  end = (right - 26.0 * noise(y + 2.0), y - 5.0 * noise(y + 3.0))
  @faded(0.8, () => @line([start, end], color: color, width: 36.0))
}

// Tints all that's been drawn so far, and leaves the bare paper alone.
pub fn Pen.wash(self, color: Str, strength: F64) {
  @paper.save()
  @paper.reset_transform()
  @paper.global_composite_operation = :source_atop
  @paper.fill_style = color
  @faded(strength, () => @paper.fill_rect(0, 0, @paper.canvas.width, @paper.canvas.height))
  @paper.restore()
}

// Each straight stretch is given a slight S-bend.
fn Pen.trace_corners(self, points: [Point]) {
  @paper.begin_path()
  @paper.move_to(points[0].0, points[0].1)
  for i in 1..points.size {
    (from, to) = (points[i - 1], points[i])
    length = (to.0 - from.0).hypot(to.1 - from.1)
    sway = min(length * 0.04, 6.0)
    (first, second) =
      (sway * (length * 0.05 + F64(i)).sin(), sway * (from.0 * 0.02 + from.1 * 0.07).cos())
    (a, b) = (between(from, to, 0.33), between(from, to, 0.67))
    @paper.bezier_curve_to(a.0 + first, a.1 + first, b.0 + second, b.1 - second, to.0, to.1)
  }
}

// This is a Catmull-Rom spline, which passes through every point.
fn Pen.trace_smoothly(self, points: [Point], is_closed: Bool = false) {
  @paper.begin_path()
  @paper.move_to(points[0].0, points[0].1)
  for i in 0..(if is_closed { points.size } else { points.size - 1 }) {
    (before, from) = (nth(points, i - 1, is_closed), points[i])
    (to, after) = (nth(points, i + 1, is_closed), nth(points, i + 2, is_closed))
    @paper.bezier_curve_to(
      from.0 + (to.0 - before.0) / 6.0,
      from.1 + (to.1 - before.1) / 6.0,
      to.0 - (after.0 - from.0) / 6.0,
      to.1 - (after.1 - from.1) / 6.0,
      to.0,
      to.1,
    )
  }
}

fn nth(points: [Point], index: Int, is_closed: Bool) -> Point {
  points[if is_closed { index.floor_mod(points.size) } else { index.clamp(0, points.size - 1) }]
}

fn Pen.color_in(self, color: Str, width: F64) {
  @paper.fill_style = color
  @paper.fill()
  @paper.fill_style = @streaks
  @paper.fill()
  if width > 0.0 { @stroke(ink, width) }
}

fn Pen.stroke(self, color: Str, width: F64) {
  @paper.stroke_style = color
  @paper.line_width = width
  @paper.stroke()
}
