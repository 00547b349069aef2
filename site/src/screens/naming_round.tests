import test_tabs { BrowserTab, css, open_tab }

import ../drawing/leaf
import ../helpers { saved_notebook, skip_round, sprig_shown }

with test_tabs

// The features that the round asks about.
fn asked(tab: BrowserTab) -> List<Feature> {
  Feature.all.filter(feature => tab.texts(css("legend")).has(feature.label))
}

// The second round asks for one name. This returns the right one too.
fn open_naming_round() -> (BrowserTab, Term) {
  tab = open_tab("/")
  skip_round(tab)
  (tab, term_of(sprig_shown(tab), asked(tab)[0]))
}

fn other_than(term: Term) -> Term { terms_for(term.feature).filter(it => it != term)[0] }

test "the right name is accepted, even after a change of mind" {
  (tab, truth) = open_naming_round()
  tab.click(other_than(truth).name)
  tab.click(truth.name)
  tab.click("Check")
  expect tab.is_visible("That's what the glossary calls it.")
  expect tab.texts(css(".lesson.right dfn")) == [Text(truth.name)]
}

test "a wrong name is crossed, and the right one is given" {
  (tab, truth) = open_naming_round()
  wrong = other_than(truth)
  tab.click(wrong.name)
  tab.click("Check")
  expect tab.is_visible("The glossary disagrees.")
  expect tab.texts(css(".lesson.wrong dfn")) == [Text(wrong.name)]
  expect tab.texts(css(".remark")) == ["This sprig is {truth.name} ({truth.meaning})."]
}

test "someone who doesn't know is told, and isn't marked" {
  (tab, truth) = open_naming_round()
  tab.click(other_than(truth).name)
  tab.click("I don't know")
  expect tab.texts(css(".lesson.plain dfn")) == [Text(truth.name)]
}

test "a round that's half answered can't be checked" {
  tab = open_tab("/")
  for _ in 0..7 { skip_round(tab) }
  [first, second] = asked(tab) else panic("the eighth round should ask for two names")
  tab.click(terms_for(first)[0].name)
  expect tab.is_disabled("Check")
  tab.click(terms_for(second)[0].name)
  expect not tab.is_disabled("Check")
}

// She draws lanceolate 62% wide, and the third round comes back to that.
fn open_gap_round() -> BrowserTab {
  tab = open_tab("/")
  tab.type("Leaf width", "62")
  tab.type("Widest point", "27")
  tab.click("Check")
  tab.click("Next sprig")
  skip_round(tab)
  tab
}

test "a stretched term comes back as a sprig between the two meanings" {
  tab = open_gap_round()
  expect tab.texts(css(".eyebrow")) == ["Round 3 · Between two meanings"]
  expect sprig_shown(tab) == Sprig { width: 50, widest: 27 }
  expect not tab.has_text(css(".bench header"), "lanceolate")

  tab.click("lanceolate")
  tab.click("Check")
  expect tab.has_text(css(".bench header"), "lanceolate")
  expect tab.texts(css(".gauge.outside p > *")) == ["13–33% as wide as long", "this one: 50%"]
  expect tab.texts(css(".between figcaption"))
    == ["Your “lanceolate”", "This one: ovate", "The glossary's “lanceolate”"]
  for i, width in [62, 50, 23] {
    expect tab.attribute(css(".between figure:nth-child({i + 1}) .blade"), "d")
      == leaf.outline_path(Sprig { width, widest: 27 })
  }

  expect saved_notebook(tab).usages_of(:lanceolate).map(it => it.sprig.width) == [62, 50]
}

test "naming the sprig between rightly takes the stray out of the notebook" {
  tab = open_gap_round()
  tab.click("ovate")
  tab.click("Check")
  expect saved_notebook(tab).usages.map(it => it.term) == [:ovate]
}

test "being shown the answer leaves the stray where it was" {
  tab = open_gap_round()
  tab.click("ovate")
  tab.click("I don't know")
  expect saved_notebook(tab).usages.map(it => it.term) == [:lanceolate]
}
