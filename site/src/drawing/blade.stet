// The smooth outline of a leaf's right half, before any teeth are cut into it. The leaf's base is
// at the origin, and its far end is at y = 1.
import ../rules/sprig { Sprig }
import ./curve { Point, mix, point, ramp, spline }

pub fn widest_point(sprig: Sprig) -> Point {
  point(F64(sprig.width) / 200.0, F64(sprig.widest) / 100.0)
}

// The most that an elliptic leaf is meant to lean, as a share of its full width. The README's limit
// is 12 points, and this aims for 8, because a base can be changed only so far. A broad leaf with a
// sharp tip still leans by about one and a half points more than the aim.
const aimed_lean = 0.08

// From the base up to the widest point. An elliptic leaf's base is filled out or tapered, as far as
// it takes to balance the other end.
pub fn lower_half(sprig: Sprig) -> List<Point> {
  (usual, widest) = (usual_base(sprig), widest_point(sprig))
  if ovalness(sprig) == 0.0 { return usual }

  (lower, upper) = (half_width_at(usual, 0.25), half_width_at(upper_half(sprig), 0.75))
  wanted = lower.clamp(upper - aimed_lean * widest.x, upper + aimed_lean * widest.x)
  if wanted == lower { return usual }

  utmost = if wanted > lower { fullest_base(sprig) } else { most_tapered_base(sprig) }
  share = ((wanted - lower) / (half_width_at(utmost, 0.25) - lower)).clamp(0.0, 1.0)
  List.filled_by(usual.size, at => usual[at].toward(utmost[at], share * ovalness(sprig)))
}

// A broad base is rounded, and a long one is a wedge.
fn usual_base(sprig: Sprig) -> List<Point> {
  widest = widest_point(sprig)
  roundness = min(widest.x / widest.y, 1.0)
  heel = point(widest.x * mix(0.3, 0.4, roundness), widest.y * mix(0.24, 0.02, roundness))
  hip = point(widest.x, widest.y * mix(0.76, 0.6, roundness))
  base(
    sprig,
    heel.toward(point(widest.x * 0.7, 0.05), strappiness(sprig)),
    hip.toward(point(widest.x, widest.y * 0.5), strappiness(sprig)),
  )
}

// A bowl, which leaves the stalk almost level and soon reaches its full width.
fn fullest_base(sprig: Sprig) -> List<Point> {
  widest = widest_point(sprig)
  heel = point(widest.x * 0.65, widest.y * 0.02)
  hip = point(widest.x, widest.y * 0.5)
  base(sprig, heel, hip)
}

// A wedge, which runs almost straight from the stalk to just below the widest point.
fn most_tapered_base(sprig: Sprig) -> List<Point> {
  widest = widest_point(sprig)
  heel = point(widest.x * 0.3, widest.y * 0.26)
  hip = point(widest.x, widest.y * 0.84)
  base(sprig, heel, hip)
}

// A base leaves the stalk toward its heel, and comes up to the widest point from its hip.
fn base(sprig: Sprig, heel: Point, hip: Point) -> List<Point> {
  spline([point(0.0, 0.0), heel, hip, widest_point(sprig)])
}

fn half_width_at(outline: [Point], height: F64) -> F64 {
  next = outline.find_where(it => it.y > height) else panic("the outline stops short")
  (from, to) = (outline[next - 1], outline[next])
  mix(from.x, to.x, (height - from.y) / (to.y - from.y))
}

// From the widest point up to the tip.
pub fn upper_half(sprig: Sprig) -> List<Point> {
  // The lobes beside a notch rise above the tip, so the tip is lowered to keep the leaf's length.
  // That changes the lobes a little, so it takes two goes.
  var tip_y = 1.0
  for _ in 0..2 {
    tip_y += 1.0 - (curve_to_tip(sprig, tip_y).map(it => it.y).max() else 1.0)
  }

  curve_to_tip(sprig, tip_y)
}

// The narrowest leaves have parallel sides, like a strap.
fn strappiness(sprig: Sprig) -> F64 { ramp(F64(sprig.width), 17.0, 8.0) }

// This is 1 on an elliptic leaf that's clear of the borders, and fades to 0 where other words
// begin.
fn ovalness(sprig: Sprig) -> F64 {
  (width, off_centre) = (F64(sprig.width), F64(sprig.widest - 50).abs())
  ramp(off_centre, 10.0, 4.0) * ramp(width, 12.0, 17.0) * ramp(width, 80.0, 72.0)
}

// A broad oval with a sharp tip would narrow too soon for any base to balance it. So it has a
// shorter neck, and fuller shoulders.
fn swell(sprig: Sprig) -> F64 {
  ovalness(sprig) * ramp(F64(sprig.width), 24.0, 72.0) * ramp(F64(sprig.tip), 112.0, 45.0)
}

fn curve_to_tip(sprig: Sprig, tip_y: F64) -> List<Point> {
  widest = widest_point(sprig)
  tip = point(0.0, tip_y)
  neck = tip + to_neck(sprig)
  fullness = mix(0.26, 0.34, bluntness(sprig))
  flank = point(widest.x, mix(widest.y, neck.y, mix(fullness, 0.7, strappiness(sprig))))

  // The shoulder stays within a leaf's width of the neck, or a narrow leaf would taper to a needle
  // whatever the angle of its tip.
  slack = widest.x * mix(2.0, 0.6, obtuseness(sprig)) / flank.distance_to(neck)

  // A shoulder that's close to the neck makes the corner of a squared-off tip. One that stands out
  // from the line between the flank and the neck hollows the sides of a drawn-out tip.
  fill = 0.07 * bluntness(sprig) * (1.0 - squareness(sprig)) + 0.08 * swell(sprig)
  bulge = point(widest.x * fill, 0.0)
  plain = flank.toward(neck, max(mix(0.55, 0.94, squareness(sprig)), 1.0 - slack)) + bulge
  hollow = point(widest.x * 0.62, max(neck.y - widest.x * 1.1, mix(flank.y, neck.y, 0.62)))
  shoulder = plain.toward(hollow, fineness(sprig))

  // The last stretch is straight, so that the tip's angle can be seen. A notch needs more of it,
  // or a shallow one would be rounded away and look squared off.
  straight = mix(0.2, 0.6, ramp(F64(sprig.tip), 185.0, 206.0))
  spline([widest, flank, shoulder, neck, tip.toward(neck, straight)]) + [tip]
}

// From the tip to its neck, which is the guide that the outline arrives from. Its direction sets
// the tip's angle, and its length is about how far the outline keeps to that angle.
pub fn to_neck(sprig: Sprig) -> Point {
  widest = widest_point(sprig)
  half_angle = (F64(sprig.tip) / 2.0).to_radians()
  usual = mix(0.38, 0.17, fineness(sprig)) + 0.32 * squareness(sprig)

  // A strap with an obtuse tip keeps most of its width to the end.
  spread = mix(usual, 0.68, strappiness(sprig) * obtuseness(sprig))
  length =
    min(widest.x * spread / half_angle.sin(), (1.0 - widest.y) * 0.42 / half_angle.cos().abs())

  point(half_angle.sin(), -half_angle.cos()) * length * mix(1.0, 0.45, swell(sprig))
}

fn fineness(sprig: Sprig) -> F64 { ramp(F64(sprig.tip), 56.0, 32.0) }

fn bluntness(sprig: Sprig) -> F64 { ramp(F64(sprig.tip), 60.0, 130.0) }

// Unlike bluntness, this falls away again as the tip is squared off.
fn obtuseness(sprig: Sprig) -> F64 {
  ramp(F64(sprig.tip), 70.0, 105.0) * ramp(F64(sprig.tip), 176.0, 152.0)
}

fn squareness(sprig: Sprig) -> F64 {
  ramp(F64(sprig.tip), 152.0, 176.0) * ramp(F64(sprig.tip), 215.0, 185.0)
}
