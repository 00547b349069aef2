// Rounds "between": which sprig they show, and what a right answer clears.
import test_tabs { BrowserTab, css, open_tab }

import ../drawing/leaf
import ../helpers { finding_shown, open_with, saved_notebook, skip_round, sprig_shown }
import ../rules/glossary { Term }
import ../rules/notebook { Usage }
import ../rules/sprig { Sprig }

with test_tabs

// She draws lanceolate 62% wide, and the third round comes back to that.
fn open_round_between() -> BrowserTab {
  tab = open_tab("/")
  tab.type("Leaf width", "62")
  tab.type("Widest point", "27")
  tab.click("Check")
  tab.click("Next sprig")
  skip_round(tab)
  tab
}

test "a stretched term comes back as a sprig between the two meanings" {
  tab = open_round_between()
  expect tab.texts(css(".eyebrow")) == ["Round 3 · Between two meanings"]
  expect sprig_shown(tab) == Sprig { width: 50, widest: 27 }
  expect not tab.has_text(css(".bench header"), "lanceolate")

  tab.click("lanceolate")
  tab.click("Check")
  expect tab.has_text(css(".bench header"), "lanceolate")
  expect tab.texts(css(".gauge.outside p > *")) == ["13–33% as wide as long", "this one: 50%"]
  expect tab.texts(css(".between figcaption"))
    == ["Your “lanceolate”", "This one: ovate", "The glossary's “lanceolate”"]
  for i, width in [62, 50, 23] {
    expect tab.attribute(css(".between figure:nth-child({i + 1}) .blade"), "d")
      == leaf.outline_path(Sprig { width, widest: 27 })
  }

  expect saved_notebook(tab).usages_of(:lanceolate).map(it => it.sprig.width) == [62, 50]
}

test "naming the sprig between rightly clears the wrong use" {
  tab = open_round_between()
  tab.click("ovate")
  tab.click("Check")
  expect saved_notebook(tab).usages.map(it => it.term) == [:ovate]
}

test "being shown the answer leaves the wrong use where it was" {
  tab = open_round_between()
  tab.click("ovate")
  tab.click("I don't know")
  expect saved_notebook(tab).usages.map(it => it.term) == [:lanceolate]
}

fn lanceolate_at(widths: [Int]) -> List<Usage> {
  widths.map(width => Usage { term: :lanceolate, sprig: Sprig { width, widest: 30 } })
}

// Asks for a sprig between her meaning of a term and the glossary's, and returns the one shown.
fn try_between(tab: BrowserTab, term: Term) -> Sprig {
  tab.click("Your meanings")
  tab.click(css("#word-{term.name}"))
  tab.click("Try one in between")
  sprig_shown(tab)
}

// Names the sprig, and returns whether that was marked right.
fn answer(tab: BrowserTab, term: Term) -> Bool {
  tab.click(term.name)
  tab.click("Check")
  tab.is_visible("That's what the glossary calls it.")
}

fn wrong_widths(tab: BrowserTab, term: Term) -> List<Int> {
  saved_notebook(tab).usages_of(term).filter(it => not it.fits()).map(it => it.sprig.width)
}

test "a round between lists its words alphabetically, and keeps her choice while she looks one up" {
  tab = open_with([Usage { term: :acute, sprig: Sprig { tip: 140 } }], rounds_done: 6)
  _ = try_between(tab, :acute)
  expect tab.texts(css(".eyebrow")) == ["Round 7 · Between two meanings"]
  expect tab.texts(css(".choices label"))
    == ["acuminate", "acute", "emarginate", "obtuse", "truncate"]
  for step in ["obtuse", "Glossary", "Practise", "Check"] { tab.click(step) }

  expect tab.is_visible("That's what the glossary calls it.")
  expect finding_shown(tab, :acute) == "no evidence yet"
    and finding_shown(tab, :obtuse) == "agrees so far"
}

test "a round between can be played from the keyboard" {
  tab = open_round_between()
  for key in ["tab", "space", "tab", "enter"] { tab.press(key) }
  expect tab.texts(css(".lesson.wrong dfn")) == ["elliptic"] and tab.is_focused("Next sprig")
}

test "a near miss doesn't hide the broad leaves that she still calls lanceolate" {
  tab = open_with(lanceolate_at([60, 50, 35]))
  shown = try_between(tab, :lanceolate)
  expect Term.ovate.covers(shown) and 38 <= shown.width <= 50
  expect not answer(tab, :lanceolate)
  expect wrong_widths(tab, :lanceolate) == [60, 50, 35, shown.width]
  expect finding_shown(tab, :lanceolate) == "stretched into ovate"
}

test "a right answer outside the word clears the plain misuses, and one inside the near miss" {
  tab = open_with(lanceolate_at([60, 50, 35]))
  _ = try_between(tab, :lanceolate)
  expect answer(tab, :ovate)
  expect wrong_widths(tab, :lanceolate) == [35]
  expect finding_shown(tab, :lanceolate) == "stretched into ovate"

  expect try_between(tab, :lanceolate).width == 29
  expect answer(tab, :lanceolate)
  expect wrong_widths(tab, :lanceolate).is_empty()
  expect finding_shown(tab, :lanceolate) == "agrees so far"
}

test "a near miss doesn't hide the blunt tip that she still calls acute" {
  tab = open_with([140, 92].map(tip => Usage { term: :acute, sprig: Sprig { tip } }))
  expect 100 <= try_between(tab, :acute).tip <= 140
  expect not answer(tab, :acute)
  expect finding_shown(tab, :acute) == "stretched into obtuse"
}

test "a plain misuse that's too near a border to be asked about outlasts a right answer inside" {
  tab = open_with([50, 86].map(width => Usage { term: :elliptic, sprig: Sprig { width } }))
  expect Term.elliptic.covers(try_between(tab, :elliptic))
  expect answer(tab, :elliptic)
  expect wrong_widths(tab, :elliptic) == [86]
  expect finding_shown(tab, :elliptic) == "stretched into orbicular"
}

test "naming the same sprig inside the word over and over doesn't push a plain misuse out" {
  tab = open_with([Usage { term: :elliptic, sprig: Sprig { width: 86 } }])
  for _ in 0..5 {
    tab.click("Your meanings")
    if not tab.is_visible("Try one in between") { break }
    expect try_between(tab, :elliptic).width == 72 and answer(tab, :elliptic)
  }

  expect wrong_widths(tab, :elliptic) == [86]
  expect finding_shown(tab, :elliptic) == "stretched into orbicular"
}

test "a sprig between that can't clear her wrong use isn't dealt again once she has named it" {
  tab = open_with([Usage { term: :elliptic, sprig: Sprig { width: 86 } }], rounds_done: 8)
  expect tab.texts(css(".eyebrow")) == ["Round 9 · Between two meanings"]
  expect answer(tab, :elliptic)
  tab.click("Next sprig")
  for _ in 0..2 { skip_round(tab) }
  expect tab.has_text(css(".eyebrow"), "Round 12")
  expect not tab.has_text(css(".eyebrow"), "Between two meanings")
}

test "naming an elliptic leaf doesn't undo a swap of lanceolate and oblanceolate" {
  tab = open_with([
    Usage { term: :lanceolate, sprig: Sprig { width: 23, widest: 62 } },
    Usage { term: :oblanceolate, sprig: Sprig { width: 23, widest: 27 } },
  ])

  expect finding_shown(tab, :lanceolate) == "swapped with oblanceolate"
  expect Term.elliptic.covers(try_between(tab, :lanceolate))
  expect answer(tab, :elliptic)
  expect finding_shown(tab, :lanceolate) == "swapped with oblanceolate"
}

test "naming a dentate edge doesn't pass serrate, when she has used it for a crenate one" {
  tab = open_with([90, 30].map(teeth => Usage {
    term: :serrate,
    sprig: Sprig { depth: 12, teeth },
  }))

  expect Term.dentate.covers(try_between(tab, :serrate))
  expect answer(tab, :dentate)
  expect finding_shown(tab, :serrate) == "stretched into crenate"
}

test "a round between that's dealt works from her latest misuse that's clear of the borders" {
  tab = open_with(lanceolate_at([60, 50, 35]), rounds_done: 8)
  expect Term.ovate.covers(sprig_shown(tab))
  expect not answer(tab, :lanceolate)
  expect tab.attribute(css(".between figure:nth-child(1) .blade"), "d")
    == leaf.outline_path(Sprig { width: 50, widest: 30 })
}
