import ./notebook { Usage }
import ./sprig { Sprig }

// A notebook of shapes, each given as the word she used, the width and the widest point.
fn shapes(rows: [(Term, Int, Int)]) -> Notebook {
  Notebook {
    usages: rows.map(((term, width, widest)) => Usage { term, sprig: Sprig { width, widest } }),
  }
}

test "a term that she hasn't used is untried, and one that she has used rightly agrees so far" {
  notebook = shapes([(:lanceolate, 20, 30)])
  expect finding(notebook, :lanceolate) == :agrees_so_far and finding(notebook, :ovate) == :untried
}

test "two terms that she uses for each other are swapped" {
  notebook = shapes([(:ovate, 60, 70), (:obovate, 60, 30)])
  expect finding(notebook, :ovate) == :swapped(:obovate)
  expect finding(notebook, :obovate) == :swapped(:ovate)
}

test "half a swap is one term mistaken and the other overlooked" {
  notebook = shapes([(:ovate, 60, 70)])
  expect finding(notebook, :ovate) == :mistaken(:obovate)
  expect finding(notebook, :obovate) == :overlooked(:ovate)
}

test "a term that she uses rightly and also beyond its border is stretched" {
  expect finding(shapes([(:lanceolate, 55, 30), (:lanceolate, 20, 30)]), :lanceolate)
    == :stretched(:ovate)
}

test "near misses on both sides of a border are two stretches, and not a swap" {
  notebook = shapes([(:lanceolate, 37, 30), (:ovate, 30, 30)])
  expect finding(notebook, :lanceolate) == :stretched(:ovate)
  expect finding(notebook, :ovate) == :stretched(:lanceolate)
}

test "a swap needs a use that's past the margin each way" {
  // Lanceolate ends at a width of 33 and ovate begins at 34, and the margin is 4.
  expect finding(shapes([(:lanceolate, 38, 30), (:ovate, 29, 30)]), :ovate) == :swapped(:lanceolate)
  expect finding(shapes([(:lanceolate, 37, 30), (:ovate, 29, 30)]), :ovate)
    == :mistaken(:lanceolate)
  expect finding(shapes([(:lanceolate, 38, 30), (:ovate, 30, 30)]), :ovate)
    == :stretched(:lanceolate)
}

test "a swap isn't hidden by right uses, or by a later mistake of another kind" {
  notebook = shapes([(:ovate, 60, 70), (:obovate, 60, 30), (:ovate, 60, 30), (:ovate, 20, 30)])
  expect finding(notebook, :ovate) == :swapped(:obovate)
}

test "a stretch is reported into the term of her latest wrong use" {
  notebook = shapes([(:lanceolate, 55, 30), (:lanceolate, 6, 30), (:lanceolate, 20, 30)])
  expect finding(notebook, :lanceolate) == :stretched(:linear)
}

test "her meaning runs from her lowest use of a term to her highest" {
  notebook = shapes([(:lanceolate, 55, 30), (:ovate, 90, 30), (:lanceolate, 20, 35)])
  expect extent(notebook, :lanceolate, :width) == span(20, 55)
  expect extent(notebook, :linear, :width) is none
}
