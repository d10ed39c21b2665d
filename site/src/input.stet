// Turns keys and pointer gestures into changes to the draft.
import widgets/shortcuts { Command, Listener }
import ./beach { Tide }
import ./draft { offset_of }
import ./grid { Direction, Square }
import ./hand
import ./layout { Point, square_under, width }
import ./session
import ./shown
import ./words { letters_of }

pub type Order = lay | turn | erase | clear | nudge(Direction, Int) | look_at(Tide)

// These work unless a button has the focus.
pub const beach_keys: List<Command<Order>> = [
  Command { id: :lay, label: "Lay the word", keys: "enter" },
  Command { id: :turn, label: "Turn it", keys: "space" },
]

// These work wherever the focus is.
pub const page_keys: List<Command<Order>> = [
  Command { id: :erase, label: "Erase a letter", keys: "backspace" },
  Command { id: :clear, label: "Erase them all", keys: "escape" },
  Command { id: :nudge(:across, -1), label: "Move left", keys: "left" },
  Command { id: :nudge(:across, 1), label: "Move right", keys: "right" },
  Command { id: :nudge(:down, -1), label: "Move up", keys: "up" },
  Command { id: :nudge(:down, 1), label: "Move down", keys: "down" },
  Command { id: :look_at(1), label: "Preview tide 1", keys: "1" },
  Command { id: :look_at(2), label: "Preview tide 2", keys: "2" },
  Command { id: :look_at(3), label: "Preview tide 3", keys: "3" },
  Command { id: :look_at(4), label: "Preview tide 4", keys: "4" },
]

// Which pointer is holding the draft, by which letter, and where the draft was before. A tap on the
// draft turns it.
data Grip { pointer: Int, offset: Int, origin: Square, is_tap: Bool }

var listener = Listener()
var grip: Grip? = none

// Enter and Space belong to a button while it has the focus, so the game's buttons hand it back.
pub fn focus_beach() { Window.focus("beach") }

fn square_of(event: PointerEvent) -> Square? {
  scale = width / event.width
  square_under(Point { x: event.x * scale, y: event.y * scale })
}

pub fn press(event: PointerEvent) {
  if event.button != 0 or not shown.can_play { return }

  // A second finger is the start of a pinch.
  if @grip is some(held) and held.pointer != event.id { return put_back() }

  square = square_of(event) else return
  (origin, offset) = (hand.draft.start, offset_of(hand.draft, square))
  if offset is none { hand.move_to(square) }
  @grip = Grip { pointer: event.id, offset: offset else 0, origin, is_tap: offset is not none }
}

fn grip_of(event: PointerEvent) -> Grip? {
  if shown.can_play and @grip?.pointer == event.id { @grip } else { none }
}

pub fn drag(event: PointerEvent) {
  held = grip_of(event) else return
  square = square_of(event) else return
  start = square.moved(hand.draft.direction, -held.offset) else return
  if start == hand.draft.start { return }
  hand.move_to(start)
  @grip = Grip { ..held, is_tap: false }
}

pub fn release(event: PointerEvent) {
  if grip_of(event) is some(held) and held.is_tap { hand.turn() }
  @grip = none
}

// Undoes a touch that turns out not to be meant for the draft.
pub fn put_back() {
  if @grip is some(held) { hand.move_to(held.origin) }
  @grip = none
}

pub fn press_anywhere(event: KeyEvent) {
  if not shown.has_preview { return }
  if @listener.press(event, page_keys) is some(order) {
    // Someone who's watching can still look ahead.
    if shown.can_play or order is :look_at(_) { run(order) }
    return
  }

  if not shown.can_play { return }
  if event.ctrl or event.meta or event.alt or event.key.size != 1 { return }

  hand.type_letter(letters_of(event.key.upper_ascii()).first() else return)
  event.prevent_default()
  focus_beach()
}

pub fn press_on_beach(event: KeyEvent) {
  if not shown.can_play { return }

  // A key that's repeating may have gone down on a button, before that handed the focus back.
  if @listener.press(event, beach_keys) is some(order) and not event.repeat { run(order) }
}

fn run(order: Order) {
  match order {
    :lay => session.lay_word()
    :turn => hand.turn()
    :erase => hand.erase_letter()
    :clear => hand.erase_word()
    :nudge(direction, steps) => hand.nudge(direction, steps)
    :look_at(tide) => shown.look_at(tide)
  }

  focus_beach()
}
