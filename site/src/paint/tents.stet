// The tents, and how the people in them are getting on.
import browser
import ../campers { Camper }
import ../grid { Square }
import ./shapes { Pen, disc, glow, label, line, on_square, oval, polygon, sans, serif, stroke }

pub type Mood = asleep | threatened | soaked | rested

pub data Pitch { square: Square, camper: Camper, mood: Mood }

pub fn paint_pitch(pen: Pen, pitch: Pitch, darkness: F64, seconds: F64) {
  // Each tent keeps its own time, so that they don't all move together.
  beat = seconds + F64(pitch.square.column)
  color = pitch.camper.color
  on_square(pen, pitch.square, () => {
    if pitch.mood == :soaked { paint_wreck(pen, color) } else { paint_tent(pen, color, darkness) }
    match pitch.mood {
      :asleep => paint_snores(pen, beat)
      :threatened => paint_alarm(pen, beat)
      :soaked => paint_swimmer(pen, color, beat)
      :rested => paint_early_riser(pen, color, beat)
    }

    paint_name(pen, pitch.camper.called)
  })
}

fn paint_tent(pen: Pen, color: Str, darkness: F64) {
  glow(pen, "255 205 110", 0.2 + 0.4 * darkness, -4.0, 6.0, 62.0)
  oval(pen, "rgb(20 15 30 / 0.25)", 1.0, 18.0, 30.0, 6.0)
  line(pen, "#f6eedb", 1.0, [(-31, 19), (-7, -21), (14, -23), (32, 15)])
  polygon(pen, color, [(-26, 19), (-7, -21), (14, -23), (28, 13), (12, 19)])
  polygon(pen, "rgb(20 10 50 / 0.28)", [(-7, -21), (14, -23), (28, 13), (12, 19)])
  polygon(pen, "#ffe9a8", [(-15, 19), (-7, -7), (1, 19)])
  line(pen, "#3b2c22", 2.0, [(-7, -20), (-7, -26)])
}

fn paint_wreck(pen: Pen, color: Str) {
  oval(pen, "#3d93b8", 0.0, 13.0, 31.0, 12.0)
  polygon(pen, color, [(-27, 15), (-17, -13), (-5, 2), (8, -2), (20, 14)])
  polygon(pen, "rgb(20 30 70 / 0.4)", [(-17, -13), (-5, 2), (8, -2), (20, 14), (-9, 15)])
  line(pen, "#3b2c22", 2.0, [(-17, -12), (-21, -20)])
}

fn paint_snores(pen: Pen, beat: F64) {
  for puff in 0..2 {
    cycle = 0.3 * beat + 0.5 * F64(puff)
    age = cycle - cycle.floor()
    label(
      pen,
      "z",
      "bold 16px {serif}",
      "rgb(255 255 255 / {1.0 - age})",
      19.0 + 12.0 * age,
      -25.0 - 20.0 * age,
    )
  }
}

fn paint_alarm(pen: Pen, beat: F64) {
  y = -23.0 + 2.0 * (4.0 * beat).sin()
  disc(pen, "#fff", 22.0, y, 11.0)
  disc(pen, "#d32f2f", 22.0, y, 9.0)
  label(pen, "!", "bold 15px {sans}", "#fff", 22.0, y + 1.0)
}

fn paint_swimmer(pen: Pen, color: Str, beat: F64) {
  y = 7.0 + 1.5 * (2.0 * beat).sin()
  oval(pen, "#fff", 14.0, y, 14.0, 7.0)
  oval(pen, "#e23b32", 14.0, y, 5.0, 7.0)
  paint_head(pen, color, 14.0, y - 10.0, smile: -3.0)
}

fn paint_early_riser(pen: Pen, color: Str, beat: F64) {
  y = -5.0 * (3.0 * beat).sin().abs()
  line(pen, "#27324a", 3.0, [(15, y + 20.0), (18, y + 9.0), (21, y + 20.0)])
  line(pen, "#fff6e0", 3.5, [(5, y - 9.0), (18, y + 3.0), (31, y - 9.0)])
  line(pen, "#fff6e0", 10.0, [(18, y + 2.0), (18, y + 8.0)])
  paint_head(pen, color, 18.0, y - 9.0, smile: 3.5)
}

fn paint_head(pen: Pen, hat: Str, x: F64, y: F64, smile: F64 = 0.0) {
  disc(pen, "#e3ac80", x, y, 8.0)
  polygon(pen, hat, [(x - 8.0, y - 4.0), (x + 3.0, y - 17.0), (x + 8.0, y - 4.0)])
  disc(pen, "#fff", x + 3.0, y - 17.0, 2.5)
  for side in [-3.0, 3.0] { disc(pen, "#2a1c14", x + side, y - 0.5, 1.1) }
  pen.begin_path()
  pen.move_to(x - 3.0, y + 4.0)
  pen.quadratic_curve_to(x, y + 4.0 + smile, x + 3.0, y + 4.0)
  stroke(pen, "#2a1c14", 1.0)
}

fn paint_name(pen: Pen, name: Str) {
  line(pen, "rgb(16 24 44 / 0.82)", 15.0, [(-17, 28), (17, 28)])
  label(pen, name, "600 11px {sans}", "#fff", 0.0, 28.5)
}
