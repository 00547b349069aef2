import ../rules/glossary { Term, stated }

test "a sprig's spot is in its own term's territory, and in no other" (sprig: Sprig, term: Term) {
  territory = area(term.feature, dial => stated(term, dial))
  (x, y) = spot(term.feature, sprig)
  is_inside = territory.left < x < territory.left + territory.width
    and territory.bottom < y < territory.bottom + territory.height

  expect is_inside == term.covers(sprig)
}

test "a feature with one dial is in rows" {
  expect area(:arrangement, dial => stated(:whorled, dial))
    == Area { left: 0.0, bottom: 40.0, width: 100.0, height: 60.0 }
}
