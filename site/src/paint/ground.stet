// The parts of a beach that never move: terraces of sand, the dunes and the rocks.
import browser
import ../beach { Beach, dune_height }
import ../grid { Grid, Square, all_squares, region_where }
import ../layout { cell, height, width }
import ./shapes { Pen, disc, line, on_square, oval, polygon, sans, scatter, stroke, trace_region }

// One for each height above the sea's.
const terrace_colors: [Str; _] = ["#b89a6e", "#cbb081", "#ddc697", "#eedcb2", "#9db27c"]

pub fn paint_ground(pen: Pen, beach: Beach) {
  pen.fill_style = terrace_colors[0]
  pen.fill_rect(0, 0, width, height)
  for level in 2..=dune_height { paint_terrace(pen, beach, level) }
  paint_high_water_line(pen, beach)

  for square in all_squares {
    if beach.is_sea(square) or beach.rocks.at(square) { continue }
    on_square(pen, square, () => paint_details(pen, beach, square))
  }
}

fn paint_terrace(pen: Pen, beach: Beach, level: Int) {
  trace_region(pen, region_where(square => beach.heights.at(square) >= level))
  stroke(pen, "rgb(70 45 20 / 0.07)", 16.0)
  stroke(pen, "rgb(70 45 20 / 0.2)", 5.0)
  pen.fill_style = terrace_colors[level - 1]
  pen.fill()
}

// A line of dried seaweed runs along the foot of the dunes.
fn paint_high_water_line(pen: Pen, beach: Beach) {
  trace_region(pen, region_where(square => beach.heights.at(square) == dune_height))
  pen.set_line_dash([9, 6, 2, 7, 14, 6])
  stroke(pen, "#55603a", 3.0)
  pen.set_line_dash(List<F64>())
}

fn paint_details(pen: Pen, beach: Beach, square: Square) {
  seed = square.column * 31 + square.row * 7
  pen.begin_path()
  pen.rect(-cell / 2.0, -cell / 2.0, cell, cell)
  stroke(pen, "rgb(60 40 20 / 0.08)", 1.0)

  for grain in 0..14 {
    color = if grain % 2 == 0 { "rgb(255 250 230 / 0.3)" } else { "rgb(80 50 20 / 0.14)" }
    disc(pen, color, 56.0 * scatter(seed, grain) - 28.0, 56.0 * scatter(grain, seed) - 28.0, 1.0)
  }

  x = 30.0 * scatter(seed, 20) - 15.0
  y = 16.0 * scatter(seed, 21) + 4.0
  if beach.heights.at(square) == dune_height { return paint_grass(pen, x, y) }
  if scatter(seed, 22) < 0.05 { paint_starfish(pen, x, y) }
}

// Each figure is in its square's top left corner, with a pale rim that sets it off from the blue.
pub fn paint_heights(pen: Pen, beach: Beach, squares: [Square], size: F64) {
  pen.font = "bold {size}px {sans}"
  pen.text_align = :center
  pen.text_baseline = :middle
  pen.fill_style = "#1c130a"
  pen.stroke_style = "rgb(255 252 240 / 0.6)"
  pen.line_width = size / 6.0
  pen.line_join = :round
  (x, y) = (0.35 * size - 25.0, 0.45 * size - 22.0)
  for square in squares {
    level = beach.heights.at(square)
    if beach.is_sea(square) or beach.rocks.at(square) or level == dune_height { continue }
    on_square(pen, square, () => {
      pen.stroke_text("{level}", x, y)
      pen.fill_text("{level}", x, y)
    })
  }
}

fn paint_grass(pen: Pen, x: F64, y: F64) {
  for blade in -2..=2 {
    lean = F64(blade)
    pen.begin_path()
    pen.move_to(x + lean, y)
    pen.quadratic_curve_to(
      x + 1.5 * lean,
      y - 10.0,
      x + 5.0 * lean + 2.0,
      y - 19.0 + 3.0 * lean.abs(),
    )
    stroke(pen, if blade % 2 == 0 { "#637d4b" } else { "#cfdca4" }, 1.5)
  }
}

fn paint_starfish(pen: Pen, x: F64, y: F64) {
  for arm in 0..5 {
    angle = x + F64(arm) * 1.257
    line(pen, "#d9825f", 2.6, [(x, y), (x + 5.0 * angle.cos(), y + 5.0 * angle.sin())])
  }
}

// Rocks are painted after the water, since they stand above any tide.
pub fn paint_rocks(pen: Pen, beach: Beach) {
  for square in all_squares {
    if not beach.rocks.at(square) { continue }
    on_square(pen, square, () => {
      pen.rotate(0.7 * scatter(square.column, square.row) - 0.35)
      paint_rock(pen)
    })
  }
}

fn paint_rock(pen: Pen) {
  oval(pen, "rgb(10 15 30 / 0.3)", 1.0, 17.0, 32.0, 16.0)
  polygon(pen, "#57565a", [
    (-31, 8), (-26, -18), (-6, -30), (21, -25), (31, 0), (26, 25), (-20, 28),
  ])
  polygon(pen, "#777577", [(-31, 8), (-26, -18), (8, 2), (2, 20), (-20, 28)])
  polygon(pen, "#a3a09e", [(-26, -18), (-6, -30), (21, -25), (20, -7), (8, 2), (-14, -1)])
  for (x, y) in [(15.0, 14.0), (21.0, 9.0), (19.0, 18.0)] { disc(pen, "#c9ccd2", x, y, 1.6) }
}
