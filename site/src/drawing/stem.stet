// Where the leaves sit on a sprig's stem, in the units of the sprig's SVG picture.
import ../rules/sprig { Sprig }
import ./curve { Point, point }

pub const path = "M6,470 Q-22,280 6,96"

// `lean` is in degrees clockwise from upright. `size` is the leaf's length.
pub data Placement { node: Point, lean: F64, size: F64, is_behind: Bool = false }

// The nodes, from the lowest up. There are fewer when each has more leaves, to give them room.
pub fn nodes(sprig: Sprig) -> List<Point> {
  count = match sprig.leaves {
    1 => 6
    2 => 4
    else => 3
  }

  List.filled_by(count, index => on_stem(0.24 + 0.72 * F64(index) / F64(count - 1)))
}

// The point that's this share of the way along `path`.
fn on_stem(share: F64) -> Point {
  bend = point(-22.0, 280.0)
  point(6.0, 470.0).toward(bend, share).toward(bend.toward(point(6.0, 96.0), share), share)
}

pub fn placements(sprig: Sprig) -> List<Placement> {
  var placed = List<Placement>()
  for index, node in nodes(sprig) {
    // Leaves are younger and smaller toward the top, and broad ones are drawn shorter to fit.
    youth = (400.0 - node.y) / 300.0
    size = (146.0 - 0.55 * F64(sprig.width)) * (1.0 - 0.2 * youth)
    lean = 68.0 - 24.0 * youth
    side = if index % 2 == 0 { 1.0 } else { -1.0 }
    match sprig.leaves {
      1 => placed.push(Placement { node, lean: lean * side, size })
      2 => placed.extend([Placement { node, lean, size }, Placement { node, lean: -lean, size }])
      else => placed.append(whorl(node, sprig.leaves, side, size * 0.86))
    }
  }

  placed
}

// A ring of leaves, seen from a little above. None points along the stem, where it would hide it.
fn whorl(node: Point, count: Int, side: F64, size: F64) -> List<Placement> {
  first = if count == 4 { 45.0 } else { 90.0 }
  List.filled_by(count, index => {
    bearing = (side * (first + 360.0 * F64(index) / F64(count))).to_radians()
    (across, up) = (bearing.sin(), 0.5 * bearing.cos() + 0.1)
    Placement {
      node,
      lean: across.atan2(up).to_degrees(),
      size: size * across.hypot(up).sqrt(),
      is_behind: bearing.cos() > 0.1,
    }
  })
}

test "every node has as many leaves as the dial says" (sprig: Sprig) {
  for node in nodes(sprig) {
    expect placements(sprig).count(it => it.node == node) == sprig.leaves
  }
}

test "single leaves take turns at each side" {
  expect placements(Sprig { leaves: 1 }).map(it => it.lean > 0.0)
    == [true, false, true, false, true, false]
}
