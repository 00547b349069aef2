// A whole leaf: the blade with its teeth cut in, and its veins.
import ../rules/sprig { Sprig }
import ./blade
import ./curve { Point, Trail, mix, point, ramp, steps_in_an_arc }

const steps_in_a_tooth = 14

// The right half of a leaf's edge, from its base to its tip. Teeth are cut inward, and one always
// stands at the widest point, so they change neither the leaf's width nor where it's widest.
pub fn right_edge(sprig: Sprig) -> List<Point> {
  (lower, upper) = (blade.lower_half(sprig), blade.upper_half(sprig))
  if sprig.depth == 0 { return lower + upper[1..] }

  // The base and the tip are left uncut, so that the tip can still be read.
  (first_cut, last_cut) = (steps_in_an_arc / 3, upper.size - steps_in_an_arc * 3 / 4)
  lower[..first_cut]
    + toothed(sprig, Trail(lower[first_cut..]))
    + toothed(sprig, Trail(upper[..last_cut + 1]))
    + upper[last_cut..]
}

// Cuts a whole number of teeth along a stretch of the edge. Deeper cuts are further apart. On a
// narrow leaf they're closer, so that a whole tooth or lobe fits in the close-up.
fn toothed(sprig: Sprig, stretch: Trail) -> List<Point> {
  depth = F64(sprig.depth) / 100.0
  half_width = blade.widest_point(sprig).x
  usual = (0.03 + 2.0 * depth * half_width).clamp(0.035, 0.21)
  spacing = min(usual, half_width * (0.7 + depth))
  count = (stretch.length() / spacing).round().to_int_clamped(1, 99)

  List.filled_by(count * steps_in_a_tooth, step => {
    (along, cut) = tooth_profile(sprig, F64(step % steps_in_a_tooth) / F64(steps_in_a_tooth))
    uncut = stretch.at((F64(step / steps_in_a_tooth) + along) / F64(count) * stretch.length())

    // The cuts grow shallower where the leaf narrows, or they'd pinch off its ends.
    fade = ramp(uncut.x / half_width, 0.0, 0.85)
    uncut.toward(midrib_behind(sprig, uncut), depth * cut * fade)
  })
}

// A point on the way from the top of one tooth to the top of the next, as how far along it is and
// how far in, each from 0 to 1.
fn tooth_profile(sprig: Sprig, share: F64) -> (F64, F64) {
  straight = 1.0 - (2.0 * share - 1.0).abs()
  scalloped = 1.0 - (1.0 - straight * straight).sqrt()
  prickly = straight * (2.0 - straight)

  sharpness = ramp(F64(sprig.teeth), 20.0, 46.0)
  lean = ramp(F64(sprig.teeth), 54.0, 84.0)
  tooth = mix(mix(scalloped, prickly, sharpness), straight, lean)

  // Lobes have full sides and open bays between them, which sets them apart from large teeth.
  lobe = mix(ramp(straight * straight.sqrt(), 0.0, 1.0), straight, sharpness * 0.5)
  cut = mix(tooth, lobe, ramp(F64(sprig.depth), 21.0, 28.0))
  (share - 0.62 * lean * cut, cut)
}

// Where a cut from this point on the edge is aimed. That's straight across on a narrow leaf, and
// toward the centre on a round one.
fn midrib_behind(sprig: Sprig, edge: Point) -> Point {
  widest = blade.widest_point(sprig)
  reach = if edge.y < widest.y { widest.y } else { 1.0 - widest.y }
  point(0.0, mix(edge.y, widest.y, min(widest.x / reach, 1.0).powi(2)))
}

// The side veins of the right half, each as a curve that stops short of the deepest cuts.
pub fn side_veins(sprig: Sprig) -> List<List<Point>> {
  edge = Trail(blade.lower_half(sprig) + blade.upper_half(sprig)[1..])
  [0.24, 0.35, 0.46, 0.57, 0.68, 0.78].map(share => {
    aim = edge.at(share * edge.length())
    end = midrib_behind(sprig, aim).toward(aim, 0.86 * (1.0 - F64(sprig.depth) / 100.0))
    start = point(0.0, max(end.y - 0.04 - 0.7 * end.x, end.y * 0.3))
    curve.spline([start, point(end.x * 0.6, mix(start.y, end.y, 0.4)), end])
  })
}

// The paths below are for SVG, where a leaf is this long and points up the page.
pub const length = 300.0

pub fn outline_path(sprig: Sprig) -> Text {
  right = right_edge(sprig)
  path(right + right.reversed().map(it => it.mirrored())) + "Z"
}

// The right half alone, which is shaded as though the leaf were folded a little.
pub fn half_path(sprig: Sprig) -> Text { path(right_edge(sprig)) + "Z" }

pub fn veins_path(sprig: Sprig) -> Text {
  side_veins(sprig).map(vein => path(vein) + path(vein.map(it => it.mirrored()))).join("")
}

// The midrib tapers from the base nearly to the tip.
pub fn midrib_path(sprig: Sprig) -> Text {
  tip = blade.upper_half(sprig).last() else panic("a blade has no points")
  foot = point(min(0.007, blade.widest_point(sprig).x * 0.2), 0.0)
  path([foot, tip * 0.97, foot.mirrored()]) + "Z"
}

// A close-up may be only ten units across, so tenths would show as steps.
fn path(points: [Point]) -> Text {
  "M" + points.map(it => "{(it.x * length).to_fixed(2)},{(-it.y * length).to_fixed(2)}").join(" ")
}
