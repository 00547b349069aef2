fn lanceolate(width: Int, widest: Int) -> Usage {
  Usage { term: :lanceolate, sprig: Sprig { width, widest } }
}

test "a stretched term is tried halfway back to the border's margin" {
  // Ovate is clear of lanceolate from a width of 38.
  expect Between(lanceolate(62, 27)).specimen.sprig == Sprig { width: 50, widest: 27 }
}

test "wrong answers close in on the margin, and stop there" {
  var wrong_use = lanceolate(90, 27)
  for _ in 0..10 {
    wrong_use = Usage { term: :lanceolate, sprig: Between(wrong_use).specimen.sprig }
  }

  expect wrong_use.sprig.width == 38
}

test "a swapped term is tried on the other term's ground, and not on one that lies between" {
  expect term_of(Between(lanceolate(23, 78)).specimen.sprig, :shape) == :oblanceolate
}

test "a near miss is tried just inside the glossary's meaning" {
  expect Between(lanceolate(35, 27)).specimen.sprig == Sprig { width: 29, widest: 27 }
}

test "a wrong use that's clear of the borders is tried on a sprig of the same name" (
  wrong_use: Usage,
) {
  feature = wrong_use.term.feature
  if is_clear(wrong_use.sprig, feature) {
    expect term_of(Between(wrong_use).specimen.sprig, feature) == wrong_use.truth()
  }
}

test "a right answer clears the wrong uses beyond its specimen, and keeps the nearer ones" {
  kept = [lanceolate(20, 30), lanceolate(40, 30), lanceolate(23, 75)]
  var notebook = Notebook { usages: kept + [lanceolate(80, 22), lanceolate(62, 27)] }
  between = between_for(notebook, :lanceolate) else panic("there's a wrong use")
  between.clear_uses(edit notebook)
  expect notebook.usages == kept
}

test "naming a broad leaf rightly doesn't clear a narrow one that's nearer to the word" {
  // Both are elliptic, but the narrow one misses lanceolate only by its widest point.
  var notebook = Notebook { usages: [lanceolate(20, 50), lanceolate(70, 50)] }
  between = between_for(notebook, :lanceolate) else panic("there's a wrong use")
  expect between.specimen.sprig.width > 60
  between.clear_uses(edit notebook)
  expect notebook.usages == [lanceolate(20, 50)]
}

test "a use at the border of far ground is tried once on the ground between, and outlasts it" {
  // No oblanceolate sprig that's clear of the borders lies between hers and the glossary's.
  usages = [lanceolate(23, 43), lanceolate(23, 62)]
  var notebook = Notebook { usages }
  between = between_for(notebook, :lanceolate) else panic("there's a wrong use")
  expect term_of(between.specimen.sprig, :shape) == :elliptic
  between.clear_uses(edit notebook)
  expect notebook.usages == usages

  notebook.record(Usage { term: :elliptic, sprig: between.specimen.sprig })
  expect between_for(notebook, :lanceolate) is none
}

test "a sprig inside the term clears the near misses beyond it, and no plain misuse" {
  // The first is too broad by 5, and the second is a near miss on the far side of the term.
  kept = [lanceolate(38, 39), lanceolate(11, 27)]
  var notebook = Notebook { usages: kept + [lanceolate(37, 27), lanceolate(35, 27)] }
  between = between_for(notebook, :lanceolate) else panic("there's a wrong use")
  expect Term.lanceolate.covers(between.specimen.sprig)
  between.clear_uses(edit notebook)
  expect notebook.usages == kept
}

test "a sprig between is from the latest wrong use that's clear of the borders, or else the latest" {
  (broad, narrow) = (lanceolate(60, 30), lanceolate(6, 30))
  near = [lanceolate(35, 30), lanceolate(11, 30), lanceolate(20, 30)]
  expect between_for(Notebook { usages: [broad, narrow] + near }, :lanceolate)?.wrong_use == narrow
  expect between_for(Notebook { usages: [narrow, broad] + near }, :lanceolate)?.wrong_use == broad
  expect between_for(Notebook { usages: near }, :lanceolate)?.wrong_use == lanceolate(11, 30)
}

test "a term with no wrong use has no sprig between" {
  expect between_for(Notebook { usages: [lanceolate(20, 30)] }, :lanceolate) is none
}
