// How much of a leaf each close-up takes in, as half the side of its square.
import ../rules/sprig { Sprig }
import ./blade
import ./curve { Point, point }
import ./leaf

// A narrower leaf has smaller details, so it's magnified more.
fn radius(sprig: Sprig) -> F64 { 14.0 + 0.62 * F64(sprig.width) }

// Where the outline soon turns away from the tip's angle, the lens comes closer to show that angle.
pub fn tip_radius(sprig: Sprig) -> F64 {
  neck = blade.to_neck(sprig) * leaf.length
  min(radius(sprig) * 1.45, neck.x.hypot(neck.y) * 2.0)
}

// A cut's size goes with the leaf's width, so on the narrowest leaves the lens's does too. Lobes
// are far apart, so it draws back to take in a few of them.
pub fn edge_radius(sprig: Sprig) -> F64 {
  min(radius(sprig), 1.4 * F64(sprig.width)) * (1.0 + F64(sprig.depth) / 50.0)
}

// The edge is looked at where the leaf is widest. This is in the picture's units, where y runs
// down.
pub fn edge_centre(sprig: Sprig) -> Point {
  widest = blade.widest_point(sprig) * leaf.length
  point(widest.x - edge_radius(sprig) * 0.35, -widest.y)
}
