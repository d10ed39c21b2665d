// The game settles a tide at once. This then shows it arriving, and the page catches up afterward.
import ./flood { Flood }
import ./game { Game }
import ./sound
import ./surge { Surge }

const surge_milliseconds = 3000.0

// The floods that have yet to be shown in full. The first is coming in now.
pub var waiting: List<Flood> = []
var progress = 0.0

// If those floods end the night, whether everyone has slept dry.
var is_happy_ending: Bool? = none

pub live is_coming_in = not @waiting.is_empty()
pub live surge = @waiting.first().map(flood => Surge(flood, @progress))

// Shows the floods that a move has brought, in a game that had `already_in` before it.
pub fn bring_in(game: Game, already_in: Size) {
  @waiting.extend(game.floods[already_in..])
  @is_happy_ending = if game.is_over() { game.is_everyone_dry() } else { none }
}

pub fn skip() {
  @waiting.clear()
  @progress = 0.0
}

task show_tides {
  run while @is_coming_in
  restart on @waiting.size

  sound.wave()
  began = await Window.next_frame()
  while @progress < 1.0 {
    now = await Window.next_frame()
    @progress = (now - began) / surge_milliseconds
  }

  @progress = 0.0
  _ = @waiting.remove(0)
  if @waiting.is_empty() and @is_happy_ending is some(is_happy) { sound.morning(is_happy) }
}
