// What has happened to a tent, or what's going to.
import ./beach { Tide }
import ./flood { Flood }
import ./game { soaked_by }
import ./grid { Square }

pub type Fate = safe | threatened(tide: Tide) | soaked(tide: Tide)

// A flood for every tide of the night. The first `past` of them have come, and the rest are
// previews.
pub data Outlook { floods: List<Flood>, past: Int }

pub fn Outlook.fate_of(self, tent: Square) -> Fate {
  // Nobody is told that they're safe if any tide reaches them.
  claim (result == :safe) == every flood in @floods { not flood.is_wet(tent) }

  tide = soaked_by(@floods, tent) else return :safe
  if tide <= @past { :soaked(tide) } else { :threatened(tide) }
}
