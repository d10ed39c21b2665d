// The canvas, and the loop that keeps it painted.
import browser
import ./beach { Beach }
import ./campers { camper_in }
import ./grid { all_squares }
import ./hand
import ./input
import ./layout { height, width }
import ./paint/ground { paint_ground, paint_heights, paint_rocks }
import ./paint/scene { Scene, paint_scene }
import ./paint/shapes { Pen }
import ./paint/sky { paint_sky }
import ./paint/tents { Pitch, paint_pitch }
import ./paint/water { paint_sea }
import ./staging
import ./wording

// When a browser resets its graphics, it gives each canvas back in its own time, blank and with an
// unscaled pen. This counts the times that it has done so to one of the beach's.
var wipes = 0

// Sizes a canvas, which wipes it, and scales its pen to the picture's units.
fn resize(pen: Pen, pixels: Int) {
  scale = F64(pixels) / width
  pen.canvas.width = pixels
  pen.canvas.height = (height * scale).to_int_clamped(1, 4000)
  pen.scale(scale, scale)
}

// The heights are never less than 12 pixels on the screen, however small the picture is.
fn figure_size(canvas: HTMLCanvasElement) -> F64 {
  max(17.0, 12.0 * width / F64(max(canvas.client_width, 300)))
}

fn animate(canvas: HTMLCanvasElement) {
  pen = canvas.get_context("2d") else return

  // The ground has thousands of grains, so it's painted only for a new beach, size or wipe.
  ground = document.create_element("canvas")
  ground_pen = ground.get_context("2d") else return

  // So are the heights, which go over the water.
  heights = document.create_element("canvas")
  heights_pen = heights.get_context("2d") else return
  for layer in [canvas, ground, heights] { layer.on_contextrestored(_ => @wipes += 1) }

  var painted: (Beach, Int, Int)? = none
  var hour = staging.scene.hour
  var last_frame = 0.0
  is_calm = Window.matches_media("(prefers-reduced-motion: reduce)")

  loop {
    now = await Window.next_frame()
    hour += (staging.scene.hour - hour) * min((now - last_frame) / 500.0, 1.0)
    last_frame = now

    pixels =
      (F64(canvas.client_width) * min(window.device_pixel_ratio, 2.0)).to_int_clamped(300, 2400)
    if painted != (staging.scene.beach, pixels, @wipes) {
      resize(pen, pixels)
      resize(ground_pen, pixels)
      paint_ground(ground_pen, staging.scene.beach)
      resize(heights_pen, pixels)
      paint_heights(heights_pen, staging.scene.beach, all_squares, figure_size(canvas))
      painted = (staging.scene.beach, pixels, @wipes)
    }

    paint_scene(
      pen,
      ground,
      heights,
      figure_size(canvas),
      staging.scene,
      hour,
      if is_calm { 0.0 } else { now / 1000.0 },
    )
  }
}

pub view Picture() {
  <canvas
    id="beach"
    width="900"
    height="678"
    role="application"
    tabindex="0"
    aria-label="The beach. {wording.about_position(hand.draft)}"
    on.pointerdown={input.press(event)}
    on.pointermove={input.drag(event)}
    on.pointerup={input.release(event)}
    on.pointercancel={input.put_back()}
    on.keydown={input.press_on_beach(event)}
    on.mount={await animate(element)}
  ></canvas>
}

fn paint_thumbnail(canvas: HTMLCanvasElement, beach: Beach) {
  pen = canvas.get_context("2d") else return
  resize(pen, 450)
  paint_ground(pen, beach)
  paint_heights(pen, beach, all_squares, 13.0)
  paint_sea(pen, beach, 0.0)
  paint_rocks(pen, beach)
  paint_sky(pen, 0.0, 0.0)
  for number, square in beach.tents {
    paint_pitch(pen, Pitch { square, camper: camper_in(number), mood: :asleep }, 0.0, 0.0)
  }
}

fn keep_thumbnail_painted(canvas: HTMLCanvasElement, beach: Beach) {
  paint_thumbnail(canvas, beach)
  canvas.on_contextrestored(_ => paint_thumbnail(canvas, beach))
}

pub view Thumbnail(beach: Beach) {
  <canvas aria-hidden="true" on.mount={keep_thumbnail_painted(element, beach)}></canvas>
}
