import test_tabs { BoundingBox, BrowserTab, css, open_tab }

import ../drawing/leaf
import ../helpers { open_with, saved_notebook, skip_round, sprig_shown }
import ../rules/notebook { Usage }
import ../rules/sprig { Sprig }

with test_tabs

// Ovate and obovate are swapped, acute is stretched, whorled is mistaken and serrate agrees so far.
const muddle: List<Usage> = [
  Usage { term: :acute, sprig: Sprig { tip: 70 } },
  Usage { term: :acute, sprig: Sprig { tip: 140 } },
  Usage { term: :ovate, sprig: Sprig { width: 60, widest: 70 } },
  Usage { term: :obovate, sprig: Sprig { width: 60, widest: 30 } },
  Usage { term: :whorled, sprig: Sprig { leaves: 2 } },
  Usage { term: :serrate, sprig: Sprig { depth: 10, teeth: 90 } },
]

test "a newcomer is told why there's nothing to see" {
  tab = open_tab("/")
  tab.click("Your meanings")
  expect tab.has_text(css(".tally"), "Nothing here yet.")
  expect tab.count(css(".words small", text: "no evidence yet")) == 20
  expect not tab.is_visible("Try one in between") and not tab.is_visible("Start afresh")
}

test "each word says how it stands, and only those that agree so far are counted" {
  tab = open_with(muddle)
  tab.click("Your meanings")
  expect tab.texts(css(".tally")) == ["You and the glossary agree on 1 of 20 words so far."]
  expect tab.texts(css(".agrees i")) == ["serrate"]
  expect tab.texts(css(".troubled i"))
    == ["ovate", "obovate", "acute", "obtuse", "opposite", "whorled"]
  expect tab.texts(css(".troubled small")) == [
    "swapped with obovate", "swapped with ovate", "stretched into obtuse", "you called it acute",
    "you called it whorled", "used for opposite",
  ]
}

test "a swap is shown first, and any word's own sprigs can be seen" {
  tab = open_with(muddle)
  tab.click("Your meanings")
  expect tab.texts(css("#word dfn")) == ["ovate"]
  tab.click(css("#word-acute"))
  expect tab.texts(css(".finding"))
    == ["Your “acute” reaches too far: it takes in sprigs that the glossary calls obtuse."]
  expect tab.attribute(css(".reference .blade"), "d") == leaf.outline_path(Sprig { tip: 67 })
  expect tab.texts(css(".usage figcaption")) == ["yours: fits", "yours: obtuse"]
  expect tab.attribute(css(".usage.wrong-use .blade"), "d") == leaf.outline_path(Sprig { tip: 140 })
}

test "with no swap, a stretch is shown first, then a mistake, then a word that agrees so far" {
  linear = Usage { term: :linear, sprig: Sprig {} }
  acute = Usage { term: :acute, sprig: Sprig { tip: 70 } }
  blunt = Usage { term: :acute, sprig: Sprig { tip: 92 } }
  cases: List<(List<Usage>, Text, Text)> = [
    (
      [linear, blunt],
      "acute",
      "Your “acute” reaches too far: it takes in sprigs that the glossary calls obtuse.",
    ),
    ([linear, acute], "linear", "You've used “linear” for what the glossary calls elliptic."),
    (
      [acute],
      "acute",
      "Each sprig here that you've called “acute” is one that the glossary would too.",
    ),
    ([], "linear", "There's nothing to show yet what you mean by “linear”."),
  ]

  (usages, word, sentence) = cases[each(0..cases.size)]
  tab = open_with(usages)
  tab.click("Your meanings")
  expect tab.texts(css("#word dfn, .finding")) == [word, sentence]
}

test "a word in trouble can be practised at once" {
  tab = open_with(muddle)
  tab.click("Your meanings")
  tab.click(css("#word-acute"))
  tab.click("Try one in between")

  // Obtuse is clear of acute from 100°, and she has used acute at 140°.
  expect 119 <= sprig_shown(tab).tip <= 121
  tab.click("obtuse")
  tab.click("Check")
  tab.click("Your meanings")
  expect tab.texts(css(".agrees i")) == ["serrate", "acute", "obtuse"]
}

test "starting afresh asks first, and then forgets everything" {
  tab = open_with(muddle)
  tab.click("Your meanings")
  tab.click("Start afresh")
  tab.click("Cancel")
  expect saved_notebook(tab).usages == muddle
  tab.click("Start afresh")
  tab.click("Forget them")
  expect saved_notebook(tab) == Notebook {}
  expect tab.texts(css("h2")) == ["Leaves lanceolate."]
}

// Whether the middle of one element is inside another.
fn is_in(small: BoundingBox, large: BoundingBox) -> Bool {
  large.x < small.x + small.width / 2.0 < large.x + large.width
    and large.y < small.y + small.height / 2.0 < large.y + large.height
}

test "the map puts each answer on the right territory, with her meaning round them all" {
  tab = open_with([
    Usage { term: :lanceolate, sprig: Sprig { width: 20, widest: 25 } },
    Usage { term: :lanceolate, sprig: Sprig { width: 60, widest: 70 } },
  ])

  tab.click("Your meanings")
  expect tab.texts(css(".chosen")) == ["lanceolate"]
  (fitting, wrong_use) =
    (tab.bounding_box(css(".dot:not(.wrong-use)")), tab.bounding_box(css(".dot.wrong-use")))
  (glossarys, hers) = (tab.bounding_box(css(".chosen")), tab.bounding_box(css(".hers")))
  expect is_in(fitting, glossarys) and not is_in(wrong_use, glossarys)
  expect is_in(wrong_use, tab.bounding_box(css(".territory", text: "obovate")))
  expect is_in(fitting, hers) and is_in(wrong_use, hers)
  expect not is_in(tab.bounding_box(css(".territory", text: "orbicular")), hers)
}

test "a map of rows does the same" {
  tab = open_with(muddle)
  tab.click("Your meanings")
  tab.click(css("#word-acute"))
  (fitting, wrong_use) =
    (tab.bounding_box(css(".dot:not(.wrong-use)")), tab.bounding_box(css(".dot.wrong-use")))
  expect is_in(fitting, tab.bounding_box(css(".chosen")))
  expect is_in(wrong_use, tab.bounding_box(css(".territory", text: "obtuse")))
  expect is_in(fitting, tab.bounding_box(css(".hers")))
    and is_in(wrong_use, tab.bounding_box(css(".hers")))
}

fn lanceolate_at(widths: [Int]) -> List<Usage> {
  widths.map(width => Usage { term: :lanceolate, sprig: Sprig { width, widest: 30 } })
}

// Asks for a sprig between her meaning of a term and the glossary's, and returns the one shown.
fn try_between(tab: BrowserTab, term: Term) -> Sprig {
  tab.click("Your meanings")
  tab.click(css("#word-{term.name}"))
  tab.click("Try one in between")
  sprig_shown(tab)
}

// Names the sprig, and returns whether that was marked right.
fn answer(tab: BrowserTab, term: Term) -> Bool {
  tab.click(term.name)
  tab.click("Check")
  tab.is_visible("That's what the glossary calls it.")
}

fn standing(tab: BrowserTab, term: Term) -> Text {
  tab.click("Your meanings")
  tab.texts(css("#word-{term.name} small"))[0]
}

fn wrong_widths(tab: BrowserTab, term: Term) -> List<Int> {
  saved_notebook(tab).usages_of(term).filter(it => not it.fits()).map(it => it.sprig.width)
}

test "a plain misuse counts against the word that she should have used, and a near miss doesn't" {
  (width, ovate) = each((37, "no evidence yet"), (38, "you called it lanceolate"))
  expect standing(open_with(lanceolate_at([width])), :ovate) == ovate
}

test "of two words that she gave to an ovate leaf, the glossary's first is named, in either order" {
  usages: List<Usage> = [Term.lanceolate, :orbicular].map(term => Usage {
    term,
    sprig: Sprig { width: 60, widest: 30 },
  })

  tab = open_with(each(usages, usages.reversed()))
  expect standing(tab, :ovate) == "you called it lanceolate"
}

test "a round between lists its words alphabetically, and keeps her choice while she looks one up" {
  tab = open_with([Usage { term: :acute, sprig: Sprig { tip: 140 } }], rounds_done: 6)
  _ = try_between(tab, :acute)
  expect tab.texts(css(".eyebrow")) == ["Round 7 · Between two meanings"]
  expect tab.texts(css(".choices label"))
    == ["acuminate", "acute", "emarginate", "obtuse", "truncate"]
  for step in ["obtuse", "Glossary", "Practise", "Check"] { tab.click(step) }

  expect tab.is_visible("That's what the glossary calls it.")
  expect standing(tab, :acute) == "no evidence yet" and standing(tab, :obtuse) == "agrees so far"
}

test "a near miss doesn't hide the broad leaves that she still calls lanceolate" {
  tab = open_with(lanceolate_at([60, 50, 35]))
  shown = try_between(tab, :lanceolate)
  expect Term.ovate.covers(shown) and 38 <= shown.width <= 50
  expect not answer(tab, :lanceolate)
  expect wrong_widths(tab, :lanceolate) == [60, 50, 35, shown.width]
  expect standing(tab, :lanceolate) == "stretched into ovate"
}

test "a right answer outside the word clears the plain misuses, and one inside the near miss" {
  tab = open_with(lanceolate_at([60, 50, 35]))
  _ = try_between(tab, :lanceolate)
  expect answer(tab, :ovate)
  expect wrong_widths(tab, :lanceolate) == [35]
  expect standing(tab, :lanceolate) == "stretched into ovate"

  expect try_between(tab, :lanceolate).width == 29
  expect answer(tab, :lanceolate)
  expect wrong_widths(tab, :lanceolate).is_empty()
  expect standing(tab, :lanceolate) == "agrees so far"
}

test "a near miss doesn't hide the blunt tip that she still calls acute" {
  tab = open_with([140, 92].map(tip => Usage { term: :acute, sprig: Sprig { tip } }))
  expect 100 <= try_between(tab, :acute).tip <= 140
  expect not answer(tab, :acute)
  expect standing(tab, :acute) == "stretched into obtuse"
}

test "a plain misuse that's too near a border to be asked about outlasts a right answer inside" {
  tab = open_with([50, 86].map(width => Usage { term: :elliptic, sprig: Sprig { width } }))
  expect Term.elliptic.covers(try_between(tab, :elliptic))
  expect answer(tab, :elliptic)
  expect wrong_widths(tab, :elliptic) == [86]
  expect standing(tab, :elliptic) == "stretched into orbicular"
}

test "naming the same sprig inside the word over and over doesn't push a plain misuse out" {
  tab = open_with([Usage { term: :elliptic, sprig: Sprig { width: 86 } }])
  for _ in 0..5 {
    tab.click("Your meanings")
    if not tab.is_visible("Try one in between") { break }
    expect try_between(tab, :elliptic).width == 72 and answer(tab, :elliptic)
  }

  expect wrong_widths(tab, :elliptic) == [86]
  expect standing(tab, :elliptic) == "stretched into orbicular"
}

test "nor is that sprig dealt again once she has named it" {
  tab = open_with([Usage { term: :elliptic, sprig: Sprig { width: 86 } }], rounds_done: 8)
  expect tab.texts(css(".eyebrow")) == ["Round 9 · Between two meanings"]
  expect answer(tab, :elliptic)
  tab.click("Next sprig")
  for _ in 0..2 { skip_round(tab) }
  expect tab.has_text(css(".eyebrow"), "Round 12")
  expect not tab.has_text(css(".eyebrow"), "Between two meanings")
}

test "naming an elliptic leaf doesn't undo a swap of lanceolate and oblanceolate" {
  tab = open_with([
    Usage { term: :lanceolate, sprig: Sprig { width: 23, widest: 62 } },
    Usage { term: :oblanceolate, sprig: Sprig { width: 23, widest: 27 } },
  ])

  expect standing(tab, :lanceolate) == "swapped with oblanceolate"
  expect Term.elliptic.covers(try_between(tab, :lanceolate))
  expect answer(tab, :elliptic)
  expect standing(tab, :lanceolate) == "swapped with oblanceolate"
}

test "naming a dentate edge doesn't pass serrate, when she has used it for a crenate one" {
  tab = open_with([90, 30].map(teeth => Usage {
    term: :serrate,
    sprig: Sprig { depth: 12, teeth },
  }))

  expect Term.dentate.covers(try_between(tab, :serrate))
  expect answer(tab, :dentate)
  expect standing(tab, :serrate) == "stretched into crenate"
}

test "a dealt round also works from her latest misuse that's clear of the borders" {
  tab = open_with(lanceolate_at([60, 50, 35]), rounds_done: 8)
  expect Term.ovate.covers(sprig_shown(tab))
  expect not answer(tab, :lanceolate)
  expect tab.attribute(css(".between figure:nth-child(1) .blade"), "d")
    == leaf.outline_path(Sprig { width: 50, widest: 30 })
}
