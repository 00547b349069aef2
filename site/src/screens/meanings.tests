import test_tabs { BoundingBox, BrowserTab, css, open_tab }

import ../drawing/leaf
import ../helpers { finding_shown, open_with, saved_notebook, sprig_shown }
import ../rules/notebook { Usage }
import ../rules/sprig { Sprig }

with test_tabs

// Ovate and obovate are swapped, acute is stretched, whorled is mistaken and serrate agrees so far.
const muddle: List<Usage> = [
  Usage { term: :acute, sprig: Sprig { tip: 70 } },
  Usage { term: :acute, sprig: Sprig { tip: 140 } },
  Usage { term: :ovate, sprig: Sprig { width: 60, widest: 70 } },
  Usage { term: :obovate, sprig: Sprig { width: 60, widest: 30 } },
  Usage { term: :whorled, sprig: Sprig { leaves: 2 } },
  Usage { term: :serrate, sprig: Sprig { depth: 10, teeth: 90 } },
]

test "a newcomer is told why there's nothing to see" {
  tab = open_tab("/")
  tab.click("Your meanings")
  expect tab.has_text(css(".tally"), "Nothing here yet.")
  expect tab.count(css(".words small", text: "no evidence yet")) == 20
  expect not tab.is_visible("Try one in between") and not tab.is_visible("Start afresh")
}

test "each word says how it stands, and only those that agree so far are counted" {
  tab = open_with(muddle)
  tab.click("Your meanings")
  expect tab.texts(css(".tally")) == ["You and the glossary agree on 1 of 20 words so far."]
  expect tab.texts(css(".agrees i")) == ["serrate"]
  expect tab.texts(css(".troubled i"))
    == ["ovate", "obovate", "acute", "obtuse", "opposite", "whorled"]
  expect tab.texts(css(".troubled small")) == [
    "swapped with obovate", "swapped with ovate", "stretched into obtuse", "you called it acute",
    "you called it whorled", "used for opposite",
  ]
}

test "a plain misuse counts against the word that she should have used, and a near miss doesn't" {
  (width, ovate) = each((37, "no evidence yet"), (38, "you called it lanceolate"))
  tab = open_with([Usage { term: :lanceolate, sprig: Sprig { width, widest: 30 } }])
  expect finding_shown(tab, :ovate) == ovate
}

test "of two words that she gave to an ovate leaf, the glossary's first is named, in either order" {
  usages: List<Usage> = [Term.lanceolate, :orbicular].map(term => Usage {
    term,
    sprig: Sprig { width: 60, widest: 30 },
  })

  tab = open_with(each(usages, usages.reversed()))
  expect finding_shown(tab, :ovate) == "you called it lanceolate"
}

test "a swap is shown first, and any word's own sprigs can be seen" {
  tab = open_with(muddle)
  tab.click("Your meanings")
  expect tab.texts(css("#word dfn")) == ["ovate"]
  tab.click(css("#word-acute"))
  expect tab.texts(css(".finding"))
    == ["Your “acute” reaches too far: it takes in sprigs that the glossary calls obtuse."]
  expect tab.attribute(css(".reference .blade"), "d") == leaf.outline_path(Sprig { tip: 67 })
  expect tab.texts(css(".usage figcaption")) == ["yours: fits", "yours: obtuse"]
  expect tab.attribute(css(".usage.wrong-use .blade"), "d") == leaf.outline_path(Sprig { tip: 140 })
}

test "with no swap, a stretch is shown first, then a mistake, then a word that agrees so far" {
  linear = Usage { term: :linear, sprig: Sprig {} }
  acute = Usage { term: :acute, sprig: Sprig { tip: 70 } }
  blunt = Usage { term: :acute, sprig: Sprig { tip: 92 } }
  cases: List<(List<Usage>, Text, Text)> = [
    (
      [linear, blunt],
      "acute",
      "Your “acute” reaches too far: it takes in sprigs that the glossary calls obtuse.",
    ),
    ([linear, acute], "linear", "You've used “linear” for what the glossary calls elliptic."),
    (
      [acute],
      "acute",
      "Each sprig here that you've called “acute” is one that the glossary would too.",
    ),
    ([], "linear", "There's nothing to show yet what you mean by “linear”."),
  ]

  (usages, word, sentence) = cases[each(0..cases.size)]
  tab = open_with(usages)
  tab.click("Your meanings")
  expect tab.texts(css("#word dfn, .finding")) == [word, sentence]
}

test "a word in trouble can be practised at once" {
  tab = open_with(muddle)
  tab.click("Your meanings")
  tab.click(css("#word-acute"))
  tab.click("Try one in between")

  // Obtuse is clear of acute from 100°, and she has used acute at 140°.
  expect 119 <= sprig_shown(tab).tip <= 121
  tab.click("obtuse")
  tab.click("Check")
  tab.click("Your meanings")
  expect tab.texts(css(".agrees i")) == ["serrate", "acute", "obtuse"]
}

test "starting afresh asks first, and then forgets everything" {
  tab = open_with(muddle)
  tab.click("Your meanings")
  tab.click("Start afresh")
  tab.click("Cancel")
  expect saved_notebook(tab).usages == muddle
  tab.click("Start afresh")
  tab.click("Forget them")
  expect saved_notebook(tab) == Notebook {}
  expect tab.texts(css("h2")) == ["Leaves lanceolate."]
}

// Whether the middle of one element is inside another.
fn is_in(small: BoundingBox, large: BoundingBox) -> Bool {
  large.x < small.x + small.width / 2.0 < large.x + large.width
    and large.y < small.y + small.height / 2.0 < large.y + large.height
}

test "the map puts each answer on the right territory, with her meaning round them all" {
  tab = open_with([
    Usage { term: :lanceolate, sprig: Sprig { width: 20, widest: 25 } },
    Usage { term: :lanceolate, sprig: Sprig { width: 60, widest: 70 } },
  ])

  tab.click("Your meanings")
  expect tab.texts(css(".chosen")) == ["lanceolate"]
  (fitting, wrong_use) =
    (tab.bounding_box(css(".dot:not(.wrong-use)")), tab.bounding_box(css(".dot.wrong-use")))
  (glossarys, hers) = (tab.bounding_box(css(".chosen")), tab.bounding_box(css(".hers")))
  expect is_in(fitting, glossarys) and not is_in(wrong_use, glossarys)
  expect is_in(wrong_use, tab.bounding_box(css(".territory", text: "obovate")))
  expect is_in(fitting, hers) and is_in(wrong_use, hers)
  expect not is_in(tab.bounding_box(css(".territory", text: "orbicular")), hers)
}

test "a map of rows puts each answer on the right territory, with her meaning round them all" {
  tab = open_with(muddle)
  tab.click("Your meanings")
  tab.click(css("#word-acute"))
  (fitting, wrong_use) =
    (tab.bounding_box(css(".dot:not(.wrong-use)")), tab.bounding_box(css(".dot.wrong-use")))
  expect is_in(fitting, tab.bounding_box(css(".chosen")))
  expect is_in(wrong_use, tab.bounding_box(css(".territory", text: "obtuse")))
  expect is_in(fitting, tab.bounding_box(css(".hers")))
    and is_in(wrong_use, tab.bounding_box(css(".hers")))
}
