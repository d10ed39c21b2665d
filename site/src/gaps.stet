// How far a wall is from finished: the fewest sandbags that would keep some tents dry. A tent's
// own height isn't counted on, so it calls for sandbags as soon as a tide would come up beside it.
// The daily beaches are chosen by this count, and changing it changes them.
//
// By Menger's theorem that's also the most routes from the tents to the sea that share no open
// square, so it's found as a maximum flow.
import ./beach { Beach, last_tide }
import ./flood { Shore }
import ./grid { Square, all_squares, columns }
import ./wall { Wall }

// The count stops here, as it would never end for a tent that only vowels join to the sea.
pub const hopeless = 30

// Each square has an entrance and an exit, and the pipe between them limits the routes through it.
// Pipes come in pairs, so that `pipe ^ 1` runs the other way.
data Network { ends: List<Int> = [], room: List<Int> = [], pipes_from: List<List<Int>> }

const node_count = 2 * all_squares.size
const network = build_network()

fn entrance(square: Square) -> Int { 2 * (square.row * columns + square.column) }

fn exit(square: Square) -> Int { entrance(square) + 1 }

// The pipes through the squares come first, so each has the same number as its entrance.
fn build_network() -> Network {
  var built = Network { pipes_from: List.filled(node_count, List<Int>()) }
  for square in all_squares { built.join(entrance(square), exit(square), 0) }
  for square in all_squares {
    for neighbor in square.neighbors() { built.join(exit(square), entrance(neighbor), hopeless) }
  }

  built
}

fn Network.join(edit self, from: Int, to: Int, room: Int) {
  @pipes_from[from].push(@ends.size)
  @pipes_from[to].push(@ends.size + 1)
  @ends.extend([to, from])
  @room.extend([room, 0])
}

// Gives a count for each tide.
pub fn sandbags_needed(beach: Beach, wall: Wall, tents: [Square]) -> List<Int> {
  var shore = Shore { beach, wall, tide: 1 }
  var room = copy network.room
  var counts = List<Int>(), routes = 0

  // A higher tide only opens more squares, so the routes that have been found still stand.
  for tide in 1..=last_tide {
    shore.tide = tide
    open_squares(edit room, shore)
    while routes < hopeless and add_route(edit room, beach, tents) { routes += 1 }
    counts.push(routes)
  }

  counts
}

fn open_squares(edit room: List<Int>, shore: Shore) {
  for square in all_squares {
    pipe = entrance(square)
    if room[pipe] + room[pipe ^ 1] > 0 or not shore.lets_water_in(square) { continue }
    can_be_plugged = shore.beach.is_open_sand(square) and not shore.wall.has_letter(square)
    room[pipe] = if can_be_plugged { 1 } else { hopeless }
  }
}

fn add_route(edit room: List<Int>, beach: Beach, tents: [Square]) -> Bool {
  var seen = List.filled(node_count, false)
  for tent in tents {
    if reach_sea(edit room, edit seen, beach, exit(tent)) { return true }
  }

  false
}

// Looks for a way to the sea, and uses up the room along it.
fn reach_sea(edit room: List<Int>, edit seen: List<Bool>, beach: Beach, node: Int) -> Bool {
  if seen[node] { return false }
  seen[node] = true
  if beach.is_sea(all_squares[node / 2]) { return true }

  for pipe in network.pipes_from[node] {
    if room[pipe] > 0 and reach_sea(edit room, edit seen, beach, network.ends[pipe]) {
      room[pipe] -= 1
      room[pipe ^ 1] += 1
      return true
    }
  }

  false
}
