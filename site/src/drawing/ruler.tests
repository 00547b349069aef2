// Measures the tip, the cuts and the teeth that a close-up shows. It works from the drawn path, and
// from the path of the same leaf with a smooth edge, so it knows nothing of how they were made.
import ../rules/glossary { Term }
import ./curve { Point, mix, point }

// A path runs up the leaf's right side and down its left.
data Outline { right: List<Point>, left: List<Point> }

fn outline_of(path: Str) -> Outline {
  points = path[1..path.size - 1].words().list().map(pair => {
    [x, y] =
      pair.split(',').list().filter_map(it => it.to_float()) else panic("{pair} isn't a point")
    point(x, y)
  })

  Outline { right: points[..points.size / 2], left: points[points.size / 2..] }
}

// How wide a tip looks, in degrees: the angle from it to the two points of the outline that lie a
// sixth of the close-up's width away.
pub fn tip_span(outline_path: Str, close_up_width: F64) -> F64 {
  left = outline_of(outline_path).left
  (tip, reach) = (left[0], close_up_width / 6.0)
  next = left.find_where(it => it.distance_to(tip) >= reach) else panic("the leaf is too small")
  var within = left[next - 1], beyond = left[next]
  for _ in 0..20 {
    middle = within.toward(beyond, 0.5)
    if middle.distance_to(tip) < reach { within = middle } else { beyond = middle }
  }

  2.0 * (tip.x - beyond.x).atan2(beyond.y - tip.y).to_degrees()
}

// `depth` is a percentage of the way to the midrib, and `size` a percentage of the close-up's
// width.
pub data Cut { depth: F64, size: F64 }

// Both are shares of the tooth's base, which runs from the cut below it to the cut above it.
pub data Tooth {
  // How broad it is, a quarter of the way down from its top. A triangle has 0.25, and a dome 0.66.
  fullness: F64,
  // Where its top stands. It's 0.5 if it points outward, and past 1 if it overhangs the cut above.
  lean: F64,
}

pub data CloseUp { cuts: List<Cut>, teeth: List<Tooth> }

// The word that someone would give the edge from this close-up, or none if it leaves her in doubt.
// She has to see a whole tooth or lobe, and a cut that's 3% of the close-up's width, which on a
// small phone is about as deep as the outline is thick.
pub fn CloseUp.word(self) -> Term? {
  if @cuts.is_empty() { return Term.entire }
  if @teeth.is_empty() or @cuts.all(it => it.size < 3.0) { return none }
  if @depth() >= 25.0 { Term.lobed } else if 4.0 <= @depth() <= 24.0 { @tooth_word() } else { none }
}

// The deepest cut in view, as a percentage of the way to the midrib.
pub fn CloseUp.depth(self) -> F64 { @cuts.map(it => it.depth).max() else 0.0 }

// The word for most of the teeth in view. The bands are apart, so a doubtful tooth has no word.
pub fn CloseUp.tooth_word(self) -> Term? {
  (fullness, lean) =
    (try median(@teeth.map(it => it.fullness)), try median(@teeth.map(it => it.lean)))
  if fullness >= 0.5 and lean < 0.85 { return Term.crenate }
  if fullness <= 0.35 and 0.35 <= lean <= 0.65 { return Term.dentate }
  if fullness <= 0.35 and lean >= 0.85 { return Term.serrate }
  none
}

fn median(take values: List<F64>) -> F64? {
  values.sort_with((a, b) => a < b)
  values.get(values.size / 2)
}

// A point of the drawn edge, by how far along the smooth edge it is and how far in from it.
data Place { along: F64, inset: F64, depth: F64 }

// A point that's further in than this is in a cut. Paths are rounded to hundredths.
const least_inset = 0.02

pub fn close_up(outline_path: Str, smooth_path: Str, centre: Point, radius: F64) -> CloseUp {
  smooth = outline_of(smooth_path).right
  places = in_view(outline_of(outline_path).right, centre, radius).map(it => place_of(it, smooth))
  bottoms = bottoms_of_cuts(places)
  CloseUp {
    cuts: bottoms.map(at => Cut {
      depth: places[at].depth,
      size: 50.0 * places[at].inset / radius,
    }),
    teeth: List.filled_by(
      max(bottoms.size - 1, 0),
      n => tooth(places[bottoms[n]..=bottoms[n + 1]]),
    ),
  }
}

// The unbroken stretch of the edge that passes nearest to the middle of a round lens.
fn in_view(edge: [Point], centre: Point, radius: F64) -> List<Point> {
  nearest = edge.min_by(it => it.distance_to(centre)) else panic("the path is empty")
  middle = edge.find(nearest) else panic("a point went missing")
  last_below = edge[..middle].find_last_where(it => it.distance_to(centre) > radius) else -1
  above = edge[middle..].find_where(it => it.distance_to(centre) > radius) else edge.size - middle
  edge[last_below + 1..middle + above]
}

fn place_of(drawn: Point, smooth: [Point]) -> Place {
  var best = Place { along: 0.0, inset: 1000.0, depth: 0.0 }, passed = 0.0
  for at in 1..smooth.size {
    (step, offset) = (smooth[at] - smooth[at - 1], drawn - smooth[at - 1])
    length = step.x.hypot(step.y)
    if length == 0.0 { continue }
    share = ((step.x * offset.x + step.y * offset.y) / (length * length)).clamp(0.0, 1.0)
    foot = smooth[at - 1] + step * share
    inset = foot.distance_to(drawn)
    if inset < best.inset {
      best = Place {
        along: passed + share * length,
        inset,
        depth: 100.0 * (1.0 - drawn.x / foot.x),
      }
    }

    passed += length
  }

  best
}

// A cut counts if its bottom can be seen, with the edge rising from it on both sides.
fn bottoms_of_cuts(places: [Place]) -> List<Int> {
  var bottoms = List<Int>(), deepest: Int? = none
  for at, place in places {
    is_in_cut = place.inset > least_inset
    if is_in_cut and (deepest.map(it => place.inset > places[it].inset) else true) { deepest = at }
    if is_in_cut and at + 1 < places.size { continue }
    if deepest.take() is some(bottom) and 0 < bottom < places.size - 1 { bottoms.push(bottom) }
  }

  bottoms
}

fn tooth(places: [Place]) -> Tooth {
  (below, above) = (places[0], places[places.size - 1])
  tops = places.filter(it => it.inset <= least_inset)
  base = above.along - below.along
  Tooth {
    fullness: (near_top(places.reversed()) - near_top(places)) / base,
    lean: (tops[tops.size / 2].along - below.along) / base,
  }
}

// Climbing from the bottom of a cut, where the edge is three quarters of the way up.
fn near_top(places: [Place]) -> F64 {
  level = max(places[0].inset / 4.0, least_inset)
  past = places.find_where(it => it.inset <= level) else panic("the tooth has no top")
  (from, to) = (places[past - 1], places[past])
  mix(from.along, to.along, (from.inset - level) / (from.inset - to.inset))
}

test "the ruler reads a hand-drawn edge of triangular teeth" {
  // The leaf is 50 from its midrib to its edge, and the cuts go in by 10. Each tooth's top is 15
  // along a base of 20. The rest of each path stands for the left side.
  right = "50,0 40,-5 50,-20 40,-25 50,-40 40,-45 50,-60 40,-65 50,-80"
  seen = close_up("M{right} {right}Z", "M50,0 50,-80 0,0 0,0Z", point(45.0, -30.0), 32.0)
  expect seen.cuts.size == 3 and seen.teeth.size == 2
  expect seen.cuts.all(it => it.depth.is_near(20.0, 0.001) and it.size.is_near(15.625, 0.001))
  expect seen.teeth.all(it => it.fullness.is_near(0.25, 0.001) and it.lean.is_near(0.75, 0.001))
}
