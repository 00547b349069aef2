// The marks go by the dials, and the learner goes by the drawing. These tests measure the drawing,
// to see that the two agree.

fn outermost(points: [Point]) -> Point { points.max_by(it => it.x) else panic("no points") }

test "a leaf is as wide as its dial says, and widest where its dial says" (sprig: Sprig) {
  edge = right_edge(sprig)
  expect (edge.map(it => it.y).max() else 0.0).is_near(1.0, 0.01)
  expect (outermost(edge).x * 200.0).is_near(F64(sprig.width), 0.01)
  expect (outermost(edge).y * 100.0).is_near(F64(sprig.widest), 0.01)
}

test "the tip is drawn at the angle that its dial says" (sprig: Sprig) {
  edge = right_edge(sprig)
  last_step = edge[edge.size - 1] - edge[edge.size - 2]
  expect (2.0 * (-last_step.x).atan2(last_step.y).to_degrees()).is_near(F64(sprig.tip), 0.01)
}

test "the edge meets the midrib only at the base and the tip" (sprig: Sprig) {
  edge = right_edge(sprig)
  expect edge[1..edge.size - 1].all(it => it.x > 0.0)
}

// The top of the tooth at the widest point, and the bottoms of the cuts below and above it.
fn widest_tooth(sprig: Sprig) -> (Point, Point, Point) {
  edge = right_edge(sprig)
  top = edge.find(outermost(edge)) else panic("the widest point isn't on the edge")
  (edge[top - steps_in_a_tooth / 2], edge[top], edge[top + steps_in_a_tooth / 2])
}

test "the cuts are as deep as their dial says" {
  depth = each(4, 14, 24, 25, 44, 60)
  (below, top, _) = widest_tooth(Sprig { width: 24, depth })
  expect (100.0 * (1.0 - below.x / top.x)).is_near(F64(depth), 2.0)
}

test "a dentate tooth points outward, and a serrate one overhangs the cut above it" {
  (below, top, above) = widest_tooth(Sprig { depth: 14, teeth: 50 })
  expect (top.y - below.y).is_near(above.y - top.y, 0.01)

  (_, saw_top, saw_cut) = widest_tooth(Sprig { depth: 14, teeth: 88 })
  expect saw_cut.y < saw_top.y
}

test "a crenate tooth is round on top, and a dentate one falls away at once" {
  (_, round_cut) = tooth_profile(Sprig { depth: 14, teeth: 23 }, 0.1)
  (_, sharp_cut) = tooth_profile(Sprig { depth: 14, teeth: 44 }, 0.1)
  expect round_cut < 0.05 and sharp_cut > 0.3
}

test "every dial at either end still draws a leaf" {
  sprig = Sprig {
    width: each(4, 100),
    widest: each(20, 80),
    depth: each(0, 1, 60),
    teeth: each(0, 100),
    tip: each(10, 180, 300),
  }

  expect right_edge(sprig).all(it => 0.0 <= it.x <= 0.5001 and -0.01 <= it.y <= 1.01)
}
