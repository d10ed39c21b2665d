// Paints one frame, from the back to the front.
import browser
import ../beach { Beach }
import ../layout { height, width }
import ./ground { paint_rocks }
import ./shapes { Pen }
import ./sky { darkness, paint_light, paint_sky }
import ./tents { Pitch, paint_pitch }
import ./tiles { Piece, paint_cursor, paint_piece }
import ../grid { Direction, Square }
import ./water { Leak, paint_leak, paint_preview, paint_sea }
import ../flood { Flood }

pub data Scene {
  beach: Beach,
  pitches: List<Pitch>,
  preview: Flood?,
  leaks: List<Leak>,
  laid: List<Piece>,
  in_hand: List<Piece>,
  cursor: Square?,
  direction: Direction,
}

pub fn paint_scene(pen: Pen, ground: HTMLCanvasElement, scene: Scene, hour: F64, seconds: F64) {
  pen.draw_image(ground, 0, 0, width, height)
  if scene.preview is some(flood) { paint_preview(pen, flood, seconds) }
  paint_sea(pen, scene.beach, seconds)
  paint_rocks(pen, scene.beach)
  paint_light(pen, hour)
  paint_sky(pen, hour, seconds)
  for leak in scene.leaks { paint_leak(pen, leak, seconds) }
  for piece in scene.laid { paint_piece(pen, piece) }
  for pitch in scene.pitches { paint_pitch(pen, pitch, darkness(hour), seconds) }
  for piece in scene.in_hand { paint_piece(pen, piece) }
  if scene.cursor is some(square) { paint_cursor(pen, square, scene.direction, seconds) }
}
