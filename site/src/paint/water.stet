// The sea, and the water that comes up the beach.
import browser
import ../beach { Beach }
import ../flood { Flood }
import ../grid { Grid, Square, all_squares, region_where }
import ../layout { center_of, height, sky_height }
import ./shapes { Pen, line, on_square, scatter, stroke, trace_region }

// The way that the water will take to a tent. It's urgent if it's part of the flood that's shown.
pub data Leak { route: List<Square>, is_urgent: Bool }

pub fn paint_preview(pen: Pen, flood: Flood, seconds: F64) {
  trace_region(pen, region_where(square => flood.is_wet(square)))
  pen.fill_style = "rgb(30 170 255 / 0.66)"
  pen.fill()
  pen.save()
  pen.set_line_dash([10, 9])
  pen.line_dash_offset = 8.0 * seconds
  stroke(pen, "#effbff", 2.5)
  pen.restore()
}

pub fn paint_leak(pen: Pen, leak: Leak, seconds: F64) {
  points = leak.route.map(center_of).map(point => (point.x, point.y))
  pen.save()
  pen.set_line_dash([0, 15])
  pen.line_dash_offset = -22.0 * seconds
  if leak.is_urgent {
    line(pen, "#fff", 9.0, points)
    line(pen, "#d32f2f", 6.0, points)
  } else {
    line(pen, "#1a6fb0", 5.0, points)
  }

  pen.restore()
}

pub fn paint_sea(pen: Pen, beach: Beach, seconds: F64) {
  paint_deep_water(pen, region_where(square => beach.is_sea(square)), seconds)
}

fn paint_deep_water(pen: Pen, region: Grid<Bool>, seconds: F64) {
  depths = pen.create_linear_gradient(0, sky_height, 0, height)
  depths.add_color_stop(0, "#14507c")
  depths.add_color_stop(0.25, "#1f7fae")
  depths.add_color_stop(1, "#2b9cc0")
  trace_region(pen, region, phase: 1.2 * seconds)
  stroke(pen, "rgb(255 255 255 / 0.22)", 15.0 + 4.0 * (1.2 * seconds).sin())
  stroke(pen, "#f1fbff", 6.0)
  pen.fill_style = depths
  pen.fill()

  for square in all_squares {
    if not region.at(square) { continue }
    on_square(pen, square, () => paint_wavelet(pen, scatter(square.column, square.row), seconds))
  }
}

fn paint_wavelet(pen: Pen, offset: F64, seconds: F64) {
  swell = (0.9 * seconds + 40.0 * offset).sin()
  pen.translate(5.0 * swell, 30.0 * offset - 15.0)
  pen.begin_path()
  pen.move_to(-12, 0)
  pen.quadratic_curve_to(-5, 4, 0, -2)
  pen.quadratic_curve_to(5, 4, 12, 0)
  stroke(pen, "rgb(220 245 255 / {0.22 + 0.2 * swell})", 1.6)
}
