// Traces the edge of a set of squares, so that it can be drawn as one shape.
import ./grid { Grid, Square, all_squares, square_at }

// A corner of the grid. Square (0, 0) has corners from (0, 0) to (1, 1).
pub data Corner { x: Int, y: Int }

// Going clockwise round a square, each side has a heading, and ends at a corner.
table Side | dx: Int | dy: Int | end_x: Int | end_y: Int {
  top      | 1       | 0       | 1          | 0
  right    | 0       | 1       | 1          | 1
  bottom   | -1      | 0       | 0          | 1
  left     | 0       | -1      | 0          | 0
}

data Edge { square: Square, side: Side }

fn Side.next(self) -> Side { Side.all[(Int(self) + 1) % 4] }

fn Side.previous(self) -> Side { Side.all[(Int(self) + 3) % 4] }

// Squares that meet only at a corner get separate loops, so water is never drawn through a
// diagonal.
pub fn outlines(region: Grid<Bool>) -> List<List<Corner>> {
  var loops = List<List<Corner>>(), seen = Set<Edge>()
  for square in all_squares {
    // Every loop has the top of some square in it.
    var edge = Edge { square, side: :top }
    if not region.at(square) or step_within(region, square, :left) is not none { continue }

    var corners = List<Corner>()
    while not seen.has(edge) {
      seen.add(edge)
      corners.push(Corner {
        x: edge.square.column + edge.side.end_x,
        y: edge.square.row + edge.side.end_y,
      })

      edge = edge_after(region, edge)
    }

    if not corners.is_empty() { loops.push(corners) }
  }

  loops
}

fn edge_after(region: Grid<Bool>, edge: Edge) -> Edge {
  ahead = step_within(region, edge.square, edge.side)
    else return Edge { ..edge, side: edge.side.next() }
  outward = edge.side.previous()
  beyond = step_within(region, ahead, outward) else return Edge { ..edge, square: ahead }
  Edge { square: beyond, side: outward }
}

// Takes a step along that side's heading, unless it would leave the region.
fn step_within(region: Grid<Bool>, from: Square, along: Side) -> Square? {
  to = try square_at(from.column + along.dx, from.row + along.dy)
  if region.at(to) { to } else { none }
}
