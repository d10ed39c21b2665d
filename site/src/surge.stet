// A tide as it's seen: it runs up the beach square by square, stands, and drains away.
import ./flood { Flood }
import ./grid { Square, all_squares }

// These are shares of the whole showing.
const full_at = 0.6
const ebbs_at = 0.82

// `reach` is how many steps from the sea the water has come.
pub data Surge { flood: Flood, reach: F64, opacity: F64 }

// `progress` goes from 0 to 1.
pub fn Surge.new(flood: Flood, progress: F64) -> Surge {
  farthest = all_squares.filter_map(square => flood.steps.at(square)).max() else 0
  Surge {
    flood,
    reach: F64(farthest) * min(progress / full_at, 1.0),
    opacity: ((1.0 - progress) / (1.0 - ebbs_at)).clamp(0.0, 1.0),
  }
}

pub fn Surge.has_reached(self, square: Square) -> Bool {
  @flood.steps.at(square) is some(steps) and F64(steps) <= @reach
}
