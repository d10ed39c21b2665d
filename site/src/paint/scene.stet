// Paints one frame, from the back to the front.
import browser
import ../beach { Beach }
import ../flood { Flood }
import ../grid { Direction, Square }
import ../layout { height, width }
import ../surge { Surge }
import ./ground { paint_heights, paint_rocks }
import ./shapes { Pen }
import ./sky { darkness, paint_light, paint_sky }
import ./tents { Pitch, paint_pitch }
import ./tiles { Piece, paint_cursor, paint_piece }
import ./water { Leak, paint_leak, paint_preview, paint_sea, paint_surge, paint_tidemark }

pub data Scene {
  beach: Beach,
  pitches: List<Pitch>,
  hour: F64,
  surge: Surge?,
  tidemark: Flood?,
  preview: Flood?,
  leaks: List<Leak>,
  laid: List<Piece>,
  in_hand: List<Piece>,
  cursor: Square?,
  direction: Direction,
}

// `hour` trails the scene's own, so that the sky changes gradually.
pub fn paint_scene(
  pen: Pen,
  ground: HTMLCanvasElement,
  heights: HTMLCanvasElement,
  figure_size: F64,
  scene: Scene,
  hour: F64,
  seconds: F64,
) {
  pen.draw_image(ground, 0, 0, width, height)
  if scene.tidemark is some(flood) { paint_tidemark(pen, flood) }
  if scene.preview is some(flood) { paint_preview(pen, flood, seconds) }
  paint_sea(pen, scene.beach, seconds)
  if scene.surge is some(surge) { paint_surge(pen, surge, seconds) }
  paint_rocks(pen, scene.beach)
  paint_light(pen, hour)
  paint_sky(pen, hour, seconds)
  for leak in scene.leaks { paint_leak(pen, leak, seconds) }
  pen.draw_image(heights, 0, 0, width, height)
  for piece in scene.laid { paint_piece(pen, piece) }
  for pitch in scene.pitches { paint_pitch(pen, pitch, darkness(hour), seconds) }

  // A tent would hide its own height.
  paint_heights(pen, scene.beach, scene.beach.tents, figure_size)
  for piece in scene.in_hand { paint_piece(pen, piece) }
  if scene.cursor is some(square) { paint_cursor(pen, square, scene.direction, seconds) }
}
