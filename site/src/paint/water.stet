// The sea, and the water that comes up the beach.
import browser
import ../beach { Beach }
import ../grid { Grid, all_squares, region_where }
import ../layout { height, sky_height }
import ./shapes { Pen, on_square, scatter, stroke, trace_region }

pub fn paint_sea(pen: Pen, beach: Beach, seconds: F64) {
  paint_deep_water(pen, region_where(square => beach.is_sea(square)), seconds)
}

fn paint_deep_water(pen: Pen, region: Grid<Bool>, seconds: F64) {
  depths = pen.create_linear_gradient(0, sky_height, 0, height)
  depths.add_color_stop(0, "#14507c")
  depths.add_color_stop(0.25, "#1f7fae")
  depths.add_color_stop(1, "#2b9cc0")
  trace_region(pen, region, phase: 1.2 * seconds)
  stroke(pen, "rgb(255 255 255 / 0.22)", 15.0 + 4.0 * (1.2 * seconds).sin())
  stroke(pen, "#f1fbff", 6.0)
  pen.fill_style = depths
  pen.fill()

  for square in all_squares {
    if not region.at(square) { continue }
    on_square(pen, square, () => paint_wavelet(pen, scatter(square.column, square.row), seconds))
  }
}

fn paint_wavelet(pen: Pen, offset: F64, seconds: F64) {
  swell = (0.9 * seconds + 40.0 * offset).sin()
  pen.translate(5.0 * swell, 30.0 * offset - 15.0)
  pen.begin_path()
  pen.move_to(-12, 0)
  pen.quadratic_curve_to(-5, 4, 0, -2)
  pen.quadratic_curve_to(5, 4, 12, 0)
  stroke(pen, "rgb(220 245 255 / {0.22 + 0.2 * swell})", 1.6)
}
