// The strip of sky above the sea, which is the game's clock. An hour runs from 0 at dusk to 1 at
// dawn.
import browser
import math { pi }
import ../layout { height, sky_height, width }
import ./shapes { Pen, disc, glow, line, polygon, scatter }

data Rgb { red: F64, green: F64, blue: F64 }

fn rgb(red: F64, green: F64, blue: F64) -> Rgb { Rgb { red, green, blue } }

// How much of the sunset is left, and how much of the sunrise has come.
fn dusk(hour: F64) -> F64 { (1.0 - hour / 0.22).clamp(0.0, 1.0) }

fn dawn(hour: F64) -> F64 { ((hour - 0.75) / 0.25).clamp(0.0, 1.0) }

pub fn darkness(hour: F64) -> F64 { 1.0 - dusk(hour) - dawn(hour) }

fn color_at(hour: F64, at_dusk: Rgb, at_night: Rgb, at_dawn: Rgb) -> Text {
  lit = if hour < 0.5 { at_dusk } else { at_dawn }
  dark = darkness(hour)
  red = lit.red + (at_night.red - lit.red) * dark
  green = lit.green + (at_night.green - lit.green) * dark
  blue = lit.blue + (at_night.blue - lit.blue) * dark
  "rgb({red} {green} {blue})"
}

// Tints all that has been painted so far.
pub fn paint_light(pen: Pen, hour: F64) {
  pen.save()
  pen.global_composite_operation = :multiply
  pen.fill_style = color_at(hour, rgb(255, 241, 236), rgb(196, 194, 226), rgb(255, 252, 244))
  pen.fill_rect(0, 0, width, height)
  pen.restore()
}

pub fn paint_sky(pen: Pen, hour: F64, seconds: F64) {
  pen.save()
  pen.begin_path()
  pen.rect(0, 0, width, sky_height)
  pen.clip()

  air = pen.create_linear_gradient(0, 0, 0, sky_height)
  air.add_color_stop(0, color_at(hour, rgb(66, 56, 116), rgb(8, 14, 40), rgb(122, 184, 226)))
  air.add_color_stop(1, color_at(hour, rgb(250, 148, 104), rgb(36, 58, 104), rgb(255, 218, 158)))
  pen.fill_style = air
  pen.fill()

  paint_stars(pen, darkness(hour), seconds)
  paint_sun(pen, 130.0, 0.62 * dusk(hour))
  paint_sun(pen, 660.0, dawn(hour))
  paint_moon(pen, hour)
  paint_lighthouse(pen, darkness(hour), seconds)
  pen.restore()
}

fn paint_stars(pen: Pen, brightness: F64, seconds: F64) {
  for star in 0..60 {
    twinkle = 0.65 + 0.35 * (1.7 * seconds + F64(star)).sin()
    x = width * scatter(star, 1)
    disc(
      pen,
      "rgb(255 255 240 / {brightness * twinkle})",
      x,
      70.0 * scatter(star, 2),
      0.5 + scatter(star, 3),
    )
  }
}

fn paint_sun(pen: Pen, x: F64, risen: F64) {
  y = sky_height + 26.0 - 44.0 * risen
  glow(pen, "255 214 130", 0.9 * risen, x, y, 150.0)
  disc(pen, "#fff0b8", x, y, 25.0)
}

fn paint_moon(pen: Pen, hour: F64) {
  x = 660.0 - 560.0 * hour
  y = sky_height + 18.0 - 70.0 * (pi * hour).sin()
  glow(pen, "210 225 255", 0.35 * darkness(hour), x, y, 60.0)
  disc(pen, "#f4f1de", x, y, 15.0)
  disc(pen, "#dcd8c2", x - 5.0, y - 3.0, 4.0)
  disc(pen, "#dcd8c2", x + 5.0, y + 6.0, 2.5)
}

fn paint_lighthouse(pen: Pen, brightness: F64, seconds: F64) {
  pen.translate(width - 74.0, sky_height)
  sweep = 230.0 * (0.6 * seconds - 1.0).sin()
  polygon(pen, "rgb(255 240 180 / {0.16 * brightness})", [(0, -50), (sweep, -64), (sweep, -38)])
  polygon(pen, "#232c45", [(-78, 0), (-44, -8), (-18, -16), (30, -18), (74, -27), (74, 0)])
  polygon(pen, "#e8e4dc", [(-7, -15), (-4, -46), (4, -46), (7, -15)])
  polygon(pen, "#c4483c", [(-6, -25), (-5, -35), (5, -35), (6, -25)])
  line(pen, "#ffe9a0", 6.0, [(0, -48), (0, -51)])
  polygon(pen, "#232c45", [(-6, -53), (0, -60), (6, -53)])
}
