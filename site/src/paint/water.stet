// The sea, and the water that comes up the beach.
import browser
import ../beach { Beach }
import ../flood { Flood }
import ../grid { Grid, Square, all_squares, region_where }
import ../layout { center_of, height, sky_height }
import ../surge { Surge }
import ./shapes { Pen, line, on_square, scatter, stroke, trace_region }

// The way that the water will take to a tent. It's urgent if it's part of the flood that's shown.
pub data Leak { route: List<Square>, is_urgent: Bool }

pub fn paint_preview(pen: Pen, flood: Flood, seconds: F64) {
  trace_region(pen, region_where(square => flood.is_wet(square)))
  pen.fill_style = "rgb(55 190 255 / 0.66)"
  pen.fill()
  pen.save()
  pen.set_line_dash([10, 9])
  pen.line_dash_offset = 8.0 * seconds
  stroke(pen, "#effbff", 2.5)
  pen.restore()
}

// The last tide leaves a sheen on the sand, which shows at dawn what the wall kept dry.
pub fn paint_tidemark(pen: Pen, flood: Flood) {
  trace_region(pen, region_where(square => flood.is_wet(square)))
  pen.fill_style = "rgb(90 200 245 / 0.6)"
  pen.fill()
  stroke(pen, "rgb(255 255 255 / 0.7)", 2.0)
}

pub fn paint_leak(pen: Pen, leak: Leak, seconds: F64) {
  points = leak.route.map(center_of).map(point => (point.x, point.y))
  pen.save()
  pen.set_line_dash([0, 15])
  pen.line_dash_offset = -22.0 * seconds
  if leak.is_urgent {
    line(pen, "#fff", 9.0, points)
    line(pen, "#d32f2f", 6.0, points)
  } else {
    line(pen, "rgb(255 255 255 / 0.55)", 7.5, points)
    line(pen, "#1a6fb0", 5.0, points)
  }

  pen.restore()
}

pub fn paint_sea(pen: Pen, beach: Beach, seconds: F64) {
  paint_deep_water(pen, region_where(square => beach.is_sea(square)), seconds)
}

pub fn paint_surge(pen: Pen, surge: Surge, seconds: F64) {
  // The next ring of squares fades in, so that the front rolls forward and doesn't jump.
  next = Surge { ..surge, reach: surge.reach.ceil(), opacity: surge.reach - surge.reach.floor() }
  pen.save()
  for layer in [surge, next] {
    pen.global_alpha = layer.opacity
    paint_deep_water(pen, region_where(square => layer.has_reached(square)), seconds)
  }

  pen.restore()
}

fn paint_deep_water(pen: Pen, region: Grid<Bool>, seconds: F64) {
  depths = pen.create_linear_gradient(0, sky_height, 0, height)
  depths.add_color_stop(0, "#14507c")
  depths.add_color_stop(0.25, "#1f7fae")
  depths.add_color_stop(1, "#2b9cc0")
  trace_region(pen, region, phase: 1.2 * seconds)
  stroke(pen, "rgb(255 255 255 / 0.22)", 15.0 + 4.0 * (1.2 * seconds).sin())
  stroke(pen, "#f1fbff", 6.0)
  pen.fill_style = depths
  pen.fill()

  for square in all_squares {
    if not region.at(square) { continue }
    on_square(pen, square, () => paint_wavelet(pen, scatter(square.column, square.row), seconds))
  }
}

fn paint_wavelet(pen: Pen, offset: F64, seconds: F64) {
  swell = (0.9 * seconds + 40.0 * offset).sin()
  pen.translate(5.0 * swell, 30.0 * offset - 15.0)
  pen.begin_path()
  pen.move_to(-12, 0)
  pen.quadratic_curve_to(-5, 4, 0, -2)
  pen.quadratic_curve_to(5, 4, 12, 0)
  stroke(pen, "rgb(220 245 255 / {0.22 + 0.2 * swell})", 1.6)
}
