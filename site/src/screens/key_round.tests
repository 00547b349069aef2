import json
import test_tabs { BrowserTab, css, open_blank_tab, open_tab }

import ../helpers { open_with, saved_notebook, skip_round, sprig_shown }
import ../rules/glossary { term_of }
import ../rules/notebook { Notebook, Usage }
import ../rules/sprig { Feature }

with test_tabs

const to_jarrah: List<Text> = [
  "Leaves alternate",
  "Edges entire",
  "Tips acuminate or acute",
  "Leaves lanceolate",
  "Tips acuminate",
]

const to_karri_oak: List<Text> = [
  "Leaves alternate",
  "Edges dentate, serrate or lobed",
  "Edges lobed",
  "Leaves ovate",
]

const to_moort: List<Text> = [
  "Leaves alternate",
  "Edges entire",
  "Tips obtuse or emarginate",
  "Tips obtuse",
  "Leaves orbicular",
]

fn start_key_round(tab: BrowserTab) {
  tab.click("Key")
  tab.click("Key out a sprig")
}

// Has this plant drawn, by leaving it as the only one unticked. Then the ticks are set to `ticked`.
fn open_key_round(plant: Plant, ticked: [Plant] = [], usages: [Usage] = []) -> BrowserTab {
  tab = open_with([], ticked: Plant.all.filter(it => it != plant))
  start_key_round(tab)
  tab.store(:local, "notebook", json.encode(Notebook { usages, rounds_done: 6, ticked }))
  expect plant_shown(tab) == plant
  tab
}

fn plant_shown(tab: BrowserTab) -> Plant {
  sprig = sprig_shown(tab)
  Plant.all.first_where(plant => Feature.all.all(it => term_of(sprig, it) == plant.term_for(it)))
    else panic("the sprig is of no plant")
}

fn follow(tab: BrowserTab, leads: [Text]) {
  for lead in leads {
    expect tab.is_disabled("Check")
    tab.click(lead)
  }
}

fn tally(tab: BrowserTab) -> Text {
  tab.click("Key")
  tab.texts(css(".tally"))[0]
}

test "she can go back from a wrong lead, and keying out Jarrah ticks it and notes no word" {
  tab = open_key_round(:jarrah)
  expect tab.is_disabled("Back")
  tab.click("Leaves opposite or whorled")
  expect tab.texts(css("#couplet > *")) == ["Couplet 13", "Leaves opposite", "Leaves whorled"]
  expect tab.texts(css(".trail li")) == ["1 Leaves opposite or whorled"]
  tab.click("Back")
  follow(tab, to_jarrah)
  expect tab.texts(css(".trail li span")) == to_jarrah
  expect tab.texts(css("#place")) == ["You've reached Jarrah, Eucalyptus marginata"]
  tab.click("Check")
  expect saved_notebook(tab) == Notebook { rounds_done: 7, ticked: [:jarrah] }

  expect tally(tab) == "1 of 20 keyed out"
  tab.reload()
  expect tally(tab) == "1 of 20 keyed out" and tab.texts(css(".ticked .plant")) == ["Jarrah"]
  start_key_round(tab)
  expect plant_shown(tab) != :jarrah
}

test "until Check, the page says the same whichever plant was drawn" {
  var seen = List<List<Text>>()
  for plant in [Plant.jarrah, :rice_flower] {
    tab = open_key_round(plant)
    var texts = List<Text>()
    for lead in to_jarrah {
      tab.click(lead)
      texts.append(tab.texts(css(".bench > header, .panel")))
    }

    seen.push(texts)
    tab.close()
  }

  expect seen[0].size == 10 and seen[0] == seen[1]
}

test "a key round that she asks for takes the unfinished round's number" {
  tab = open_tab("/")
  skip_round(tab)
  start_key_round(tab)
  expect tab.texts(css(".eyebrow")) == ["Round 2 · Key it out"]
  follow(tab, to_moort)
  tab.click("Check")
  tab.click("Next sprig")
  expect tab.has_text(css(".eyebrow"), "Round 3 ·")
}

test "an unfinished key round outlasts a look at the key, but not a reload" {
  tab = open_key_round(:rice_flower)
  follow(tab, to_moort)
  tab.click("Key")
  tab.click("Practise")
  expect tab.texts(css(".trail li span")) == to_moort
  tab.reload()
  expect tab.texts(css(".eyebrow")) == ["Round 7 · Shape a sprig to fit"]
  expect saved_notebook(tab) == Notebook { rounds_done: 6 }
}

test "a double click takes one lead" {
  tab = open_key_round(:jarrah)
  tab.double_click("Leaves alternate")
  expect tab.texts(css(".trail li span")) == ["Leaves alternate"]
}
