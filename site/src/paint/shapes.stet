// Small drawing tools that the other painters share.
import browser
import math { tau }
import ../grid { Grid, Square }
import ../layout { Point, cell, center_of, height, sky_height, width }
import ../outline { Corner, outlines }

pub type Pen = CanvasRenderingContext2D

pub const serif = "Rockwell, 'Roboto Slab', Georgia, 'DejaVu Serif', serif"
pub const sans = "system-ui, sans-serif"

// A number from 0 to 1 that looks random, but is the same in every frame.
pub fn scatter(first: Int, second: Int) -> F64 {
  wave = (F64(first) * 127.1 + F64(second) * 311.7 + 1.3).sin() * 43758.5453
  wave - wave.floor()
}

// Draws with the origin at the middle of a square, and then puts the pen back as it was.
pub fn on_square(pen: Pen, square: Square, draw: fn()) {
  center = center_of(square)
  pen.save()
  pen.translate(center.x, center.y)
  draw()
  pen.restore()
}

pub fn oval(pen: Pen, color: Str, x: F64, y: F64, radius_x: F64, radius_y: F64) {
  pen.fill_style = color
  pen.begin_path()
  pen.ellipse(x, y, radius_x, radius_y, 0, 0, tau)
  pen.fill()
}

pub fn disc(pen: Pen, color: Str, x: F64, y: F64, radius: F64) {
  oval(pen, color, x, y, radius, radius)
}

// `rgb` is three numbers, such as "255 200 90".
pub fn glow(pen: Pen, rgb: Str, strength: F64, x: F64, y: F64, radius: F64) {
  light = pen.create_radial_gradient(x, y, 0, x, y, radius)
  light.add_color_stop(0, "rgb({rgb} / {strength})")
  light.add_color_stop(1, "rgb({rgb} / 0)")
  pen.fill_style = light
  pen.fill_rect(x - radius, y - radius, 2.0 * radius, 2.0 * radius)
}

pub fn polygon(pen: Pen, color: Str, points: [(F64, F64)]) {
  pen.fill_style = color
  pen.begin_path()
  for (x, y) in points { pen.line_to(x, y) }
  pen.fill()
}

pub fn line(pen: Pen, color: Str, thickness: F64, points: [(F64, F64)]) {
  pen.begin_path()
  for (x, y) in points { pen.line_to(x, y) }
  stroke(pen, color, thickness)
}

pub fn stroke(pen: Pen, color: Str, thickness: F64) {
  pen.stroke_style = color
  pen.line_width = thickness
  pen.line_cap = :round
  pen.line_join = :round
  pen.stroke()
}

pub fn label(pen: Pen, text: Str, font: Str, color: Str, x: F64, y: F64) {
  pen.font = font
  pen.fill_style = color
  pen.text_align = :center
  pen.text_baseline = :middle
  pen.fill_text(text, x, y)
}

// Makes the pen's path a soft outline of some squares. It ripples as `phase` changes.
pub fn trace_region(pen: Pen, region: Grid<Bool>, phase: F64 = 0.0) {
  pen.begin_path()
  for corners in outlines(region) {
    points = corners.map(corner => rippled(corner, phase))
    start = halfway(points[points.size - 1], points[0])
    pen.move_to(start.x, start.y)
    for at, point in points {
      end = halfway(point, points[(at + 1) % points.size])
      pen.quadratic_curve_to(point.x, point.y, end.x, end.y)
    }

    pen.close_path()
  }
}

fn halfway(a: Point, b: Point) -> Point { Point { x: (a.x + b.x) / 2.0, y: (a.y + b.y) / 2.0 } }

fn rippled(corner: Corner, phase: F64) -> Point {
  angle = tau * scatter(corner.x, corner.y) + phase
  Point {
    x: past_the_frame(F64(corner.x) * cell, 0.0, width) + 3.5 * angle.cos(),
    y: past_the_frame(sky_height + F64(corner.y) * cell, sky_height, height) + 3.5 * angle.sin(),
  }
}

// A shape that meets the edge of the picture carries on out of sight.
fn past_the_frame(position: F64, low: F64, high: F64) -> F64 {
  if position <= low { low - cell } else if position >= high { high + cell } else { position }
}
