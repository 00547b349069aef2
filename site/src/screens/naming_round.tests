import json
import test_tabs { BrowserTab, css, open_tab, wait }

import ../drawing/leaf
import ../helpers { finding_shown, open_with, plant_shown, saved_notebook, skip_round, sprig_shown }
import ../rules/notebook { Notebook, Usage }
import ../rules/plants { Plant }
import ../rules/samples { right_uses }
import ../rules/sprig { Sprig }

with test_tabs

// The features that the round asks about.
fn asked(tab: BrowserTab) -> List<Feature> {
  Feature.all.filter(feature => tab.texts(css("legend")).has(feature.label))
}

// The second round asks for one name. This returns the right one too.
fn open_naming_round() -> (BrowserTab, Term) {
  tab = open_tab("/")
  skip_round(tab)
  (tab, term_of(sprig_shown(tab), asked(tab)[0]))
}

fn other_than(term: Term) -> Term { terms_for(term.feature).filter(it => it != term)[0] }

test "the right name is accepted, even after a change of mind" {
  (tab, truth) = open_naming_round()
  tab.click(other_than(truth).name)
  tab.click(truth.name)
  tab.click("Check")
  expect tab.is_visible("That's what the glossary calls it.")
  expect tab.texts(css(".lesson.right dfn")) == [Text(truth.name)]
}

test "a wrong name is crossed, and the right one is given" {
  (tab, truth) = open_naming_round()
  wrong = other_than(truth)
  tab.click(wrong.name)
  tab.click("Check")
  expect tab.is_visible("The glossary disagrees.")
  expect tab.texts(css(".lesson.wrong dfn")) == [Text(wrong.name)]
  expect tab.texts(css(".remark")) == ["This sprig is {truth.name} ({truth.meaning})."]
}

test "someone who doesn't know is told, and isn't marked" {
  (tab, truth) = open_naming_round()
  tab.click(other_than(truth).name)
  tab.click("I don't know")
  expect tab.texts(css(".lesson.plain dfn")) == [Text(truth.name)]
}

test "a round that's half answered can't be checked" {
  tab = open_tab("/")
  for _ in 0..7 { skip_round(tab) }
  [first, second] = asked(tab) else panic("the eighth round should ask for two names")
  tab.click(terms_for(first)[0].name)
  expect tab.is_disabled("Check")
  tab.click(terms_for(second)[0].name)
  expect not tab.is_disabled("Check")
}

// Reloads until round 5 asks about these two features of this plant.
fn open_round_about(plant: Plant, features: [Feature], agreed: [Term]) -> BrowserTab {
  tab = open_with(right_uses(agreed), rounds_done: 4)
  while plant_shown(tab) != plant or asked(tab) != features { tab.reload() }

  tab
}

fn all_but(word: Term) -> List<Term> { Term.all.filter(it => it != word) }

test "a hard ovate is owned up to only after Check, and her answer is noted like any other" {
  set_time_limit(120s)
  tab = open_round_about(:marri, [:shape, :arrangement], Term.all)
  sprig = sprig_shown(tab)
  expect (sprig.width, sprig.widest) == (46, 35)
  expect tab.attribute(css(".one-leaf .blade"), "d") == leaf.outline_path(sprig)
  tab.click("lanceolate")
  tab.click("alternate")
  expect not tab.screen().contains("hard")

  // By now ovate no longer agrees, but it's still what was drawn hard.
  tab.click("Check")
  expect tab.texts(css(".hard"))
    == ["Drawn hard: ovate. This sprig is nearer to a border between words than a typical one."]
  expect tab.texts(css(".lesson.wrong dfn")) == ["lanceolate"]
  expect saved_notebook(tab).usages_of(:lanceolate).last() == Usage { term: :lanceolate, sprig }
  expect finding_shown(tab, :lanceolate) == "stretched into ovate"
  expect finding_shown(tab, :ovate) == "you called it lanceolate"
}

test "someone who doesn't know is told which word was hard, and nothing is noted" {
  set_time_limit(120s)
  tab = open_round_about(:moort, [:shape, :tip], all_but(:orbicular))
  sprig = sprig_shown(tab)
  expect sprig.tip is 103 | 151 and 91 <= sprig.width <= 97 and 48 <= sprig.widest <= 52
  tab.click("I don't know")
  expect tab.texts(css(".hard i")) == ["obtuse"]
  expect saved_notebook(tab).usages == right_uses(all_but(:orbicular))
}

test "a word that first agrees by this very answer isn't said to have been hard" {
  (tab, truth) = open_naming_round()
  tab.click(truth.name)
  tab.click("Check")
  expect not tab.screen().contains("hard")
}

// Reloads until a round asks about every feature of a plant that has teeth or lobes.
fn open_hardest_round() -> BrowserTab {
  tab = open_with(right_uses(Term.all), rounds_done: 13)
  while asked(tab) != Feature.all or plant_shown(tab).edge == :entire { tab.reload() }

  tab
}

test "every hard word is listed, even if another tab has since started afresh" {
  tab = open_hardest_round()
  plant = plant_shown(tab)
  tab.store(:local, "notebook", json.encode(Notebook {}))
  tab.click("I don't know")
  expect tab.texts(css(".hard i")) == ["{plant.shape.name}, {plant.edge.name}, {plant.tip.name}"]
}

test "on a phone, the hard words are in sight once she has answered" {
  set_time_limit(120s)
  tab = open_hardest_round()
  tab.resize(340, 700)
  for feature in Feature.all {
    tab.press_in(plant_shown(tab).term_for(feature).name, "space")
  }

  tab.click("Check")
  wait(1s)
  note = tab.bounding_box(css(".hard"))
  expect 0.0 <= note.y <= 700.0 - note.height and not tab.overflows_horizontally(css("html"))
  expect tab.bounding_boxes(css(".sheet, .actions")).all(cover => not cover.overlaps(note))
}
