// Turns keys and pointer gestures into changes to the draft.
import ./draft { offset_of }
import ./grid { Square }
import ./layout { Point, square_under, width }
import ./session
import ./words { letters_of }

// Which pointer is holding the draft, and by which letter. A tap on the draft turns it.
data Grip { pointer: Int, offset: Int, is_tap: Bool }

var grip: Grip? = none

// Enter and Space belong to a button while it has the focus, so the game's buttons hand it back.
pub fn focus_beach() { Window.focus("beach") }

fn square_of(event: PointerEvent) -> Square? {
  scale = width / event.width
  square_under(Point { x: event.x * scale, y: event.y * scale })
}

pub fn press(event: PointerEvent) {
  if event.button != 0 or not session.can_play { return }
  square = square_of(event) else return
  offset = offset_of(session.draft, square)
  if offset is none { session.move_draft(square) }
  @grip = Grip { pointer: event.id, offset: offset else 0, is_tap: offset is not none }
}

fn grip_of(event: PointerEvent) -> Grip? {
  if session.can_play and @grip?.pointer == event.id { @grip } else { none }
}

pub fn drag(event: PointerEvent) {
  held = grip_of(event) else return
  square = square_of(event) else return
  start = square.moved(session.draft.direction, -held.offset) else return
  if start == session.draft.start { return }
  session.move_draft(start)
  @grip = Grip { ..held, is_tap: false }
}

pub fn release(event: PointerEvent) {
  if grip_of(event) is some(held) and held.is_tap { session.turn_draft() }
  let_go()
}

pub fn let_go() { @grip = none }

// The keys that work wherever the focus is.
pub fn press_anywhere(event: KeyEvent) {
  if event.ctrl or event.meta or event.alt or not session.can_play { return }
  match event.key {
    "ArrowLeft" => session.nudge_draft(:across, -1)
    "ArrowRight" => session.nudge_draft(:across, 1)
    "ArrowUp" => session.nudge_draft(:down, -1)
    "ArrowDown" => session.nudge_draft(:down, 1)
    "Backspace" => session.erase_letter()
    "1" | "2" | "3" | "4" => session.look_at(Int(event.key[0] - '0'))
    "Escape" => session.clear_draft()
    else => {
      if event.key.size != 1 { return }
      session.type_letter(letters_of(event.key.upper_ascii()).first() else return)
    }
  }

  event.prevent_default()
  focus_beach()
}

// The keys that work unless a button has the focus.
pub fn press_on_beach(event: KeyEvent) {
  if not session.can_play { return }
  match event.key {
    "Enter" => session.lay_word()
    " " => session.turn_draft()
    else => return
  }

  event.prevent_default()
}
