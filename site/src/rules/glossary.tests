fn shape(width: Int, widest: Int) -> Term { term_of(Sprig { width, widest }, :shape) }
fn edge(depth: Int, teeth: Int) -> Term { term_of(Sprig { depth, teeth }, :edge) }

test "shapes change their names at the stated widths" {
  expect [shape(12, 30), shape(13, 30)] == [:linear, :lanceolate]
  expect [shape(33, 30), shape(34, 30)] == [:lanceolate, :ovate]
  expect [shape(33, 70), shape(34, 70)] == [:oblanceolate, :obovate]
  expect [shape(79, 50), shape(80, 50)] == [:elliptic, :orbicular]
}

test "shapes change their names as the widest point moves up" {
  expect [40, 41, 59, 60].map(at => shape(20, at))
    == [:lanceolate, :elliptic, :elliptic, :oblanceolate]
  expect [40, 41, 59, 60].map(at => shape(90, at)) == [:ovate, :orbicular, :orbicular, :obovate]
}

test "the teeth matter only on an edge that's toothed" {
  expect [33, 34, 66, 67].map(teeth => edge(4, teeth)) == [:crenate, :dentate, :dentate, :serrate]
  expect [edge(3, 90), edge(24, 90), edge(25, 90)] == [:entire, :serrate, :lobed]
  expect Term.lobed.dials() == [:depth]
}

test "tips are named by their angle" {
  expect [44, 45, 89, 90, 164, 165, 195, 196].map(tip => term_of(Sprig { tip }, :tip))
    == [:acuminate, :acute, :acute, :obtuse, :obtuse, :truncate, :truncate, :emarginate]
}

test "arrangements are named by the leaves at a node" {
  expect [1, 2, 3, 5].map(leaves => term_of(Sprig { leaves }, :arrangement))
    == [:alternate, :opposite, :whorled, :whorled]
}
