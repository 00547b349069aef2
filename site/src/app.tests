import test_tabs { BrowserTab, css, open_blank_tab, open_tab }

import ./helpers { saved_notebook }
import ./rules/notebook { Notebook, Usage }
import ./rules/sprig { Sprig }

with test_tabs

fn answer_first_round(tab: BrowserTab, width: Int) {
  tab.type("Leaf width", "{width}")
  tab.click("Check")
}

test "an answer is saved once, and the drill goes on from there after a reload" {
  tab = open_tab("/")
  answer_first_round(tab, 60)
  tab.reload()
  usage = Usage { term: :lanceolate, sprig: Sprig { width: 60 } }
  expect saved_notebook(tab) == Notebook { usages: [usage], rounds_done: 1 }
  expect tab.texts(css(".eyebrow")) == ["Round 2 · Name what's drawn"]
}

test "asking for the answer leaves no evidence" {
  tab = open_tab("/")
  tab.type("Leaf width", "60")
  tab.click("I don't know")
  expect saved_notebook(tab) == Notebook { rounds_done: 1 }
}

test "two tabs with a round open in each both add to the notebook" {
  (first, second) = (open_tab("/"), open_tab("/"))
  answer_first_round(first, 60)
  answer_first_round(second, 70)
  expect saved_notebook(first).usages.map(it => it.sprig.width) == [60, 70]
}

test "a saved sprig that no control could draw is set aside" {
  tab = open_blank_tab()
  tab.store(:local, "notebook", `{"usages":[{"term":"ovate","sprig":{"width":0}}],"rounds_done":5}`)
  tab.visit("/")
  expect tab.texts(css("h2")) == ["Leaves lanceolate."]
}
