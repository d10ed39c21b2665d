// Which game the page shows, and how far through its tides.
import ./beach { Tide, last_tide }
import ./own_night
import ./tides
import ./watching

// This is the player's own game, except while a model is watched.
pub live game = watching.walkthrough?.game() else own_night.night.game

pub live tides_seen = @game.floods.size - tides.waiting.size
pub live is_dawn = @tides_seen == last_tide
pub live has_preview = not tides.is_coming_in and not @is_dawn
pub live can_play = @has_preview and not watching.is_on

var tide_picked: Tide = 1

// The next tide, unless the player is looking further ahead.
pub live tide: Tide = if @has_preview {
  max(@tide_picked, @tides_seen + 1)
} else {
  min(@tides_seen + 1, last_tide)
}

pub fn look_at(picked: Tide) { @tide_picked = picked }
