// Letters: a consonant is a sandbag, and a vowel is a sponge.
import browser
import math { pi }
import ../grid { Direction, Square }
import ../wall { Tile }
import ../words { is_vowel }
import ./shapes { Pen, disc, label, on_square, oval, polygon, serif, stroke }

// A piece that's still in hand is ringed, in a color that says how its word is doing.
pub table Standing | ring: Str? {
  laid             | none
  fits             | "#7dffb0"
  pending          | "#ffffff"
  impossible       | "#ff4f45"
}

pub data Piece { tile: Tile, standing: Standing, is_wet: Bool = false }

pub fn paint_piece(pen: Pen, piece: Piece) {
  letter = piece.tile.letter
  on_square(pen, piece.tile.square, () => {
    oval(pen, "rgb(20 12 10 / 0.3)", 0.0, 23.0, 29.0, 9.0)
    if piece.standing.ring is some(color) {
      pen.scale(0.9, 0.9)
      trace_box(pen, 31.0, 12.0)
      stroke(pen, color, 5.0)
    }

    if is_vowel(letter) { paint_sponge(pen, piece.is_wet) } else { paint_sandbag(pen) }
    ink = if is_vowel(letter) { "#1d2a3c" } else { "#fff4dc" }
    label(pen, "{Char(letter)}", "bold 31px {serif}", ink, 0.0, 1.0)
  })
}

fn trace_box(pen: Pen, half: F64, radius: F64) {
  pen.begin_path()
  pen.round_rect(-half, -half, 2.0 * half, 2.0 * half, radius)
}

fn paint_sandbag(pen: Pen) {
  burlap = pen.create_linear_gradient(0, -28, 0, 28)
  burlap.add_color_stop(0, "#8d6540")
  burlap.add_color_stop(1, "#55391f")
  trace_sack(pen, 28.0)
  pen.fill_style = burlap
  pen.fill()
  stroke(pen, "#38240f", 2.0)

  trace_sack(pen, 22.0)
  pen.set_line_dash([3, 4])
  stroke(pen, "rgb(255 230 180 / 0.4)", 1.0)
  pen.set_line_dash(List<F64>())
}

// A full sack has pinched corners and bulging sides.
fn trace_sack(pen: Pen, half: F64) {
  pen.begin_path()
  pen.move_to(-half, -half)
  for _ in 0..4 {
    pen.line_to(6.0 - half, 2.5 - half)
    pen.quadratic_curve_to(0, -half - 5.0, half - 6.0, 2.5 - half)
    pen.line_to(half, -half)
    pen.rotate(pi / 2.0)
  }
}

const pores = [
  (-18.0, -16.0, 4.0), (17.0, -18.0, 3.0), (20.0, 6.0, 2.5), (16.0, 18.0, 4.0), (-19.0, 17.0, 3.0),
  (-21.0, 1.0, 2.0), (0.0, -21.0, 2.0), (-3.0, 21.0, 2.2),
]

fn paint_sponge(pen: Pen, is_wet: Bool) {
  (body, shade) = if is_wet { ("#86dcf7", "#2f9fd0") } else { ("#ffd957", "#d9a21f") }
  trace_box(pen, 26.5, 10.0)
  pen.fill_style = body
  pen.fill()
  stroke(pen, shade, 2.0)
  for (x, y, radius) in pores { disc(pen, shade, x, y, radius) }
}

pub fn paint_cursor(pen: Pen, square: Square, direction: Direction, seconds: F64) {
  on_square(pen, square, () => {
    trace_box(pen, 27.0, 10.0)
    stroke(pen, "rgb(16 24 44 / 0.45)", 7.0)
    stroke(pen, "#fff", 3.0)
    if direction == :down { pen.rotate(pi / 2.0) }
    pen.translate(2.0 * (4.0 * seconds).sin(), 0)
    polygon(pen, "#fff", [(33, -9), (44, 0), (33, 9)])
  })
}
