// What has happened to a tent, or what's going to.
import ./beach { Tide, last_tide }
import ./flood { Flood }
import ./game { Game, is_first_to_reach, soaked_by }
import ./grid { Square }
import ./wall { Placement }

pub type Fate = safe | threatened(tide: Tide) | soaked(tide: Tide)

// A flood for every tide of the night. The first `past` of them have come, and the rest are
// previews.
pub data Outlook { floods: List<Flood>, past: Int }

pub fn Outlook.new(game: Game, draft: Placement, tides_seen: Int) -> Outlook {
  claim result.past == tides_seen and result.floods.size == last_tide
  claim every at, flood in result.floods {
    flood == if at < game.floods.size { game.floods[at] } else { game.preview(draft, at + 1) }
  }

  floods = List.filled_by(last_tide, at => game.floods.get(at) else game.preview(draft, at + 1))
  Outlook { floods, past: tides_seen }
}

pub fn Outlook.fate_of(self, tent: Square) -> Fate {
  // Nobody is told that they're safe if any tide reaches them.
  claim (result == :safe) == every flood in @floods { not flood.is_wet(tent) }

  // The tide that's named is the first to reach them, and they're soaked just if it has come.
  claim if result is :soaked(tide) { is_first_to_reach(@floods, tide, tent) and tide <= @past }
  claim if result is :threatened(tide) { is_first_to_reach(@floods, tide, tent) and tide > @past }

  tide = soaked_by(@floods, tent) else return :safe
  if tide <= @past { :soaked(tide) } else { :threatened(tide) }
}
