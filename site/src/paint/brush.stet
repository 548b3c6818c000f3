// Short ways to put simple shapes on a canvas, in the courtyard's own units.
import browser
import math { tau }
import ../rules/area { Area }
import ../rules/courtyard { height, width }
import ../rules/vector { Vector }

// Everything that a ball can hit is outlined in this, and nothing in the backdrop is.
pub const ink = "#3b2a2c"

// The picture's white, for labels, linen and highlights.
pub const cream = "#fffaf0"

pub type Brush { pen: CanvasRenderingContext2D }

// Wipes the canvas, and gives it a pixel for each of the screen's, so that lines are sharp.
pub fn Brush.start_picture(canvas: HTMLCanvasElement) -> Brush? {
  pen = try canvas.get_context("2d")
  across = (F64(canvas.client_width) * window.device_pixel_ratio).to_int_clamped(1)
  scale = F64(across) / width
  down = (height * scale).to_int_clamped(1)
  if (canvas.width, canvas.height) != (across, down) {
    canvas.width = across
    canvas.height = down
  }

  pen.set_transform(scale, 0, 0, scale, 0, 0)
  pen.clear_rect(0, 0, width, height)
  pen.line_cap = :round
  pen.line_join = :round
  pen.text_align = :center
  pen.text_baseline = :middle
  Brush { pen }
}

// Each of these starts a shape, for `fill`, `stroke` or `solid` to paint.
pub fn Brush.box(self, x: F64, y: F64, across: F64, down: F64, corner: F64 = 0.0) -> Brush {
  @pen.begin_path()
  @pen.round_rect(x, y, across, down, corner)
  self
}

pub fn Brush.oval(self, x: F64, y: F64, across: F64, down: F64, tilt: F64 = 0.0) -> Brush {
  @pen.begin_path()
  @pen.ellipse(x, y, across, down, tilt, 0, tau)
  self
}

pub fn Brush.circle(self, center: Vector, radius: F64) -> Brush {
  @oval(center.x, center.y, radius, radius)
}

pub fn Brush.arc(self, center: Vector, radius: F64, start: F64, sweep: F64) -> Brush {
  @pen.begin_path()
  @pen.arc(center.x, center.y, radius, start, start + sweep)
  self
}

// A box with a half circle for its top.
pub fn Brush.archway(self, middle: F64, top: F64, bottom: F64, radius: F64) -> Brush {
  @pen.begin_path()
  @pen.round_rect(middle - radius, top, radius * 2, bottom - top, [radius, radius, 0.0, 0.0])
  self
}

pub fn Brush.line(self, from: Vector, to: Vector) -> Brush { @path([from, to]) }

pub fn Brush.path(self, points: [Vector]) -> Brush {
  @pen.begin_path()
  for point in points { @pen.line_to(point.x, point.y) }
  self
}

pub fn Brush.polygon(self, corners: [(F64, F64)]) -> Brush {
  _ = @path(corners.map(((x, y)) => Vector(x, y)))
  @pen.close_path()
  self
}

pub fn Brush.fill(self, color: Str) {
  @pen.fill_style = color
  @pen.fill()
}

pub fn Brush.fill_fading(self, top: F64, top_color: Str, bottom: F64, bottom_color: Str) {
  gradient = @pen.create_linear_gradient(0, top, 0, bottom)
  gradient.add_color_stop(0, top_color)
  gradient.add_color_stop(1, bottom_color)
  @pen.fill_style = gradient
  @pen.fill()
}

pub fn Brush.stroke(self, color: Str, thickness: F64) {
  @pen.stroke_style = color
  @pen.line_width = thickness
  @pen.stroke()
}

pub fn Brush.stroke_dashed(self, color: Str, thickness: F64, dash: F64 = 4.0, space: F64 = 4.0) {
  @pen.set_line_dash([dash, space])
  @stroke(color, thickness)
  @pen.set_line_dash(List<F64>())
}

pub fn Brush.solid(self, color: Str) {
  @fill(color)
  @stroke(ink, 1.8)
}

pub fn Brush.write(self, words: Str, center: Vector, color: Str, size: F64 = 15.0) {
  @set_font(size)
  @pen.fill_style = color
  @pen.fill_text(words, center.x, center.y)
}

// Words on a rounded label, which is moved if need be to stay in the picture.
pub fn Brush.caption(self, words: Str, center: Vector, color: Str) {
  @caption_in(Area { center, half: @half_caption(words) }.kept_above(height), words, color)
}

pub fn Brush.caption_in(self, area: Area, words: Str, color: Str) {
  Area { center, half } = area
  @box(center.x - half.x, center.y - half.y, half.x * 2, half.y * 2, corner: half.y).solid(color)
  @write(words, center + Vector(0, 1), ink, size: @caption_font_size())
}

// Half the width and height of the label that these words need.
pub fn Brush.half_caption(self, words: Str) -> Vector {
  size = @caption_font_size()
  @set_font(size)
  Vector(@pen.measure_text(words).width / 2 + size * 0.7, size * 0.9)
}

// It's larger in a small picture, so that it can be read on a phone.
fn Brush.caption_font_size(self) -> F64 {
  if @pen.canvas.client_width < 600 { 26.0 } else { 15.0 }
}

fn Brush.set_font(self, size: F64) { @pen.font = "700 {size}px system-ui, sans-serif" }

// Runs `paint` with its origin at `origin`.
pub fn Brush.placed(self, origin: Vector, tilt: F64 = 0.0, opacity: F64 = 1.0, paint: fn()) {
  @pen.save()
  @pen.translate(origin.x, origin.y)
  @pen.rotate(tilt)
  @pen.global_alpha = @pen.global_alpha * opacity
  paint()
  @pen.restore()
}

// A number from 0 to 1 that looks random, but is always the same for one seed.
pub fn scatter(seed: Int) -> F64 { ((F64(seed) * 12.9898).sin() * 43758.5453).floor_mod(1.0) }
