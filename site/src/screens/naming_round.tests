import test_tabs { BrowserTab, css, open_tab }

import ../helpers { skip_round, sprig_shown }

with test_tabs

// The features that the round asks about.
fn asked(tab: BrowserTab) -> List<Feature> {
  Feature.all.filter(feature => tab.texts(css("legend")).has(feature.label))
}

// The second round asks for one name. This returns the right one too.
fn open_naming_round() -> (BrowserTab, Term) {
  tab = open_tab("/")
  skip_round(tab)
  (tab, term_of(sprig_shown(tab), asked(tab)[0]))
}

fn other_than(term: Term) -> Term { terms_for(term.feature).filter(it => it != term)[0] }

test "the right name is accepted, even after a change of mind" {
  (tab, truth) = open_naming_round()
  tab.click(other_than(truth).name)
  tab.click(truth.name)
  tab.click("Check")
  expect tab.is_visible("That's what the glossary calls it.")
  expect tab.texts(css(".lesson.right dfn")) == [Text(truth.name)]
}

test "a wrong name gets the right one, and its own meaning" {
  (tab, truth) = open_naming_round()
  wrong = other_than(truth)
  tab.click(wrong.name)
  tab.click("Check")
  expect tab.is_visible("The glossary disagrees.")
  expect tab.texts(css(".lesson.wrong dfn")) == [Text(truth.name)]
  expect tab.texts(css(".remark")) == ["You said {wrong.name}, which means {wrong.meaning}."]
}

test "someone who doesn't know is told, and isn't marked" {
  (tab, truth) = open_naming_round()
  tab.click(other_than(truth).name)
  tab.click("I don't know")
  expect tab.texts(css(".lesson.plain dfn")) == [Text(truth.name)]
}

test "a round that's half answered can't be checked" {
  tab = open_tab("/")
  for _ in 0..7 { skip_round(tab) }
  [first, second] = asked(tab) else panic("the eighth round should ask for two names")
  tab.click(terms_for(first)[0].name)
  expect tab.is_disabled("Check")
  tab.click(terms_for(second)[0].name)
  expect not tab.is_disabled("Check")
}
