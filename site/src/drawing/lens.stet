// How much of a leaf each close-up takes in, as half the side of its square.
import ../rules/sprig { Sprig }

// A narrower leaf has smaller details, so it's magnified more.
fn radius(sprig: Sprig) -> F64 { 14.0 + 0.62 * F64(sprig.width) }

pub fn tip_radius(sprig: Sprig) -> F64 { radius(sprig) * 1.45 }

// Lobes are far apart, so the lens draws back to take in a few of them.
pub fn edge_radius(sprig: Sprig) -> F64 { radius(sprig) * (1.0 + F64(sprig.depth) / 50.0) }
