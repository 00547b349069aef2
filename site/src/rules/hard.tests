// These were worked out by hand from the glossary's ranges.
table expected(term: Term, dial: Dial) -> List<Int> {
  :linear                          | :width  => [8]
  :lanceolate or :oblanceolate     | :width  => [17, 29]
  :elliptic                        | :width  => [24, 67]
  :ovate or :obovate               | :width  => [46]
  :orbicular                       | :width  => [88]
  :lanceolate or :ovate            | :widest => [35]
  :elliptic or :orbicular          | :widest => [46, 54]
  :oblanceolate or :obovate        | :widest => [65]
  :crenate or :dentate or :serrate | :depth  => [7, 18]
  :lobed                           | :depth  => [32]
  :crenate                         | :teeth  => [23]
  :dentate                         | :teeth  => [44, 56]
  :serrate                         | :teeth  => [77]
  :acuminate                       | :tip    => [34]
  :acute                           | :tip    => [55, 79]
  :obtuse                          | :tip    => [103, 151]
  :truncate                        | :tip    => [175, 185]
  :emarginate                      | :tip    => [215]
  _                                | _       => []
}

test "each word's hard settings are two thirds of the way to a border, or as far as is clear of it" {
  for term in Term.all {
    for dial in Dial.all { expect hard_settings(term, dial) == expected(term, dial) }
  }
}

test "every word can be drawn hard, but for entire and the arrangements" {
  expect Term.all.filter(term => not can_be_hard(term))
    == [:entire, :alternate, :opposite, :whorled]
}
