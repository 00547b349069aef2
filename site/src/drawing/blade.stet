// The smooth outline of a leaf's right half, before any teeth are cut into it. The leaf's base is
// at the origin, and its far end is at y = 1.
import ../rules/sprig { Sprig }
import ./curve { Point, mix, point, ramp, spline }

pub fn widest_point(sprig: Sprig) -> Point {
  point(F64(sprig.width) / 200.0, F64(sprig.widest) / 100.0)
}

// From the base up to the widest point. A broad base is rounded, and a long one is a wedge.
pub fn lower_half(sprig: Sprig) -> List<Point> {
  widest = widest_point(sprig)
  roundness = min(widest.x / widest.y, 1.0)
  heel = point(widest.x * mix(0.3, 0.4, roundness), widest.y * mix(0.24, 0.02, roundness))
  hip = point(widest.x, widest.y * mix(0.76, 0.6, roundness))
  spline([
    point(0.0, 0.0),
    heel.toward(point(widest.x * 0.7, 0.05), strappiness(sprig)),
    hip.toward(point(widest.x, widest.y * 0.5), strappiness(sprig)),
    widest,
  ])
}

// From the widest point up to the tip.
pub fn upper_half(sprig: Sprig) -> List<Point> {
  // The lobes beside a notch rise above the tip, so the tip is lowered to keep the leaf's length.
  // That changes the lobes a little, so it takes two goes.
  var tip_y = 1.0
  for _ in 0..2 {
    tip_y += 1.0 - (curve_to_tip(sprig, tip_y).map(it => it.y).max() else 1.0)
  }

  curve_to_tip(sprig, tip_y)
}

// The narrowest leaves have parallel sides, like a strap.
fn strappiness(sprig: Sprig) -> F64 { ramp(F64(sprig.width), 17.0, 8.0) }

fn curve_to_tip(sprig: Sprig, tip_y: F64) -> List<Point> {
  widest = widest_point(sprig)
  tip = point(0.0, tip_y)
  neck = tip + to_neck(sprig)
  fullness = mix(0.26, 0.34, bluntness(sprig))
  flank = point(widest.x, mix(widest.y, neck.y, mix(fullness, 0.7, strappiness(sprig))))

  // The shoulder stays within a leaf's width of the neck, or a narrow leaf would taper to a needle
  // whatever the angle of its tip.
  slack = widest.x * mix(2.0, 0.6, obtuseness(sprig)) / flank.distance_to(neck)

  // A shoulder that's close to the neck makes the corner of a squared-off tip. One that stands out
  // from the line between the flank and the neck hollows the sides of a drawn-out tip.
  bulge = point(widest.x * 0.07 * bluntness(sprig) * (1.0 - squareness(sprig)), 0.0)
  plain = flank.toward(neck, max(mix(0.55, 0.94, squareness(sprig)), 1.0 - slack)) + bulge
  hollow = point(widest.x * 0.62, max(neck.y - widest.x * 1.1, mix(flank.y, neck.y, 0.62)))
  shoulder = plain.toward(hollow, fineness(sprig))

  // The last stretch is straight, so that the tip's angle can be seen. A notch needs more of it,
  // or a shallow one would be rounded away and look squared off.
  straight = mix(0.2, 0.6, ramp(F64(sprig.tip), 185.0, 206.0))
  spline([widest, flank, shoulder, neck, tip.toward(neck, straight)]) + [tip]
}

// From the tip to its neck, which is the guide that the outline arrives from. Its direction sets
// the tip's angle, and its length is about how far the outline keeps to that angle.
pub fn to_neck(sprig: Sprig) -> Point {
  widest = widest_point(sprig)
  half_angle = (F64(sprig.tip) / 2.0).to_radians()
  usual = mix(0.38, 0.17, fineness(sprig)) + 0.32 * squareness(sprig)

  // A strap with an obtuse tip keeps most of its width to the end.
  spread = mix(usual, 0.68, strappiness(sprig) * obtuseness(sprig))
  length =
    min(widest.x * spread / half_angle.sin(), (1.0 - widest.y) * 0.42 / half_angle.cos().abs())

  point(half_angle.sin(), -half_angle.cos()) * length
}

fn fineness(sprig: Sprig) -> F64 { ramp(F64(sprig.tip), 56.0, 32.0) }

fn bluntness(sprig: Sprig) -> F64 { ramp(F64(sprig.tip), 60.0, 130.0) }

// Unlike bluntness, this falls away again as the tip is squared off.
fn obtuseness(sprig: Sprig) -> F64 {
  ramp(F64(sprig.tip), 70.0, 105.0) * ramp(F64(sprig.tip), 176.0, 152.0)
}

fn squareness(sprig: Sprig) -> F64 {
  ramp(F64(sprig.tip), 152.0, 176.0) * ramp(F64(sprig.tip), 215.0, 185.0)
}
