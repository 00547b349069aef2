fn lanceolate(width: Int, widest: Int) -> Usage {
  Usage { term: :lanceolate, sprig: Sprig { width, widest } }
}

test "a stretched term is tried halfway back to the border's margin" {
  // Ovate is clear of lanceolate from a width of 38.
  expect Gap(lanceolate(62, 27)).specimen.sprig == Sprig { width: 50, widest: 27 }
}

test "wrong answers close in on the margin, and stop there" {
  var stray = lanceolate(90, 27)
  for _ in 0..10 {
    stray = Usage { term: :lanceolate, sprig: Gap(stray).specimen.sprig }
  }

  expect stray.sprig.width == 38
}

test "a swapped term is tried on the other term's ground, and not on one that lies between" {
  expect term_of(Gap(lanceolate(23, 78)).specimen.sprig, :shape) == :oblanceolate
}

test "a near miss is tried just inside the glossary's meaning" {
  expect Gap(lanceolate(35, 27)).specimen.sprig == Sprig { width: 29, widest: 27 }
}

test "a stray that's clear of the borders is tried on a sprig of the same name" (stray: Usage) {
  feature = stray.term.feature
  if is_clear(stray.sprig, feature) {
    expect term_of(Gap(stray).specimen.sprig, feature) == stray.truth()
  }
}

test "closing a gap takes out the strays beyond its specimen, and keeps the nearer ones" {
  kept = [lanceolate(20, 30), lanceolate(40, 30), lanceolate(23, 75)]
  var notebook = Notebook { usages: kept + [lanceolate(80, 22), lanceolate(62, 27)] }
  gap = gap_for(notebook, :lanceolate) else panic("there's a stray")
  gap.close(edit notebook)
  expect notebook.usages == kept
}

test "naming a broad leaf rightly doesn't clear a narrow one that's nearer to the word" {
  // Both are elliptic, but the narrow one misses lanceolate only by its widest point.
  var notebook = Notebook { usages: [lanceolate(20, 50), lanceolate(70, 50)] }
  gap = gap_for(notebook, :lanceolate) else panic("there's a stray")
  expect gap.specimen.sprig.width > 60
  gap.close(edit notebook)
  expect notebook.usages == [lanceolate(20, 50)]
}

test "a stray at the border of far ground is tried once on the ground between, and outlasts it" {
  // No oblanceolate sprig that's clear of the borders lies between hers and the glossary's.
  usages = [lanceolate(23, 43), lanceolate(23, 62)]
  var notebook = Notebook { usages }
  gap = gap_for(notebook, :lanceolate) else panic("there's a stray")
  expect term_of(gap.specimen.sprig, :shape) == :elliptic
  gap.close(edit notebook)
  expect notebook.usages == usages

  notebook.record(Usage { term: :elliptic, sprig: gap.specimen.sprig })
  expect gap_for(notebook, :lanceolate) is none
}

test "a sprig inside the term takes out the near misses beyond it, and no plain misuse" {
  // The first is too broad by 5, and the second is a near miss on the far side of the term.
  kept = [lanceolate(38, 39), lanceolate(11, 27)]
  var notebook = Notebook { usages: kept + [lanceolate(37, 27), lanceolate(35, 27)] }
  gap = gap_for(notebook, :lanceolate) else panic("there's a stray")
  expect Term.lanceolate.covers(gap.specimen.sprig)
  gap.close(edit notebook)
  expect notebook.usages == kept
}

test "a gap is from the latest wrong use that's clear of the borders, or else from the latest" {
  (broad, narrow) = (lanceolate(60, 30), lanceolate(6, 30))
  near = [lanceolate(35, 30), lanceolate(11, 30), lanceolate(20, 30)]
  expect gap_for(Notebook { usages: [broad, narrow] + near }, :lanceolate)?.stray == narrow
  expect gap_for(Notebook { usages: [narrow, broad] + near }, :lanceolate)?.stray == broad
  expect gap_for(Notebook { usages: near }, :lanceolate)?.stray == lanceolate(11, 30)
}

test "a term with no wrong use has no gap" {
  expect gap_for(Notebook { usages: [lanceolate(20, 30)] }, :lanceolate) is none
}
