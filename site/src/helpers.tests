// What the page tests share.
import json
import test_tabs { BrowserTab, css, open_blank_tab }

import ./rules/notebook { Notebook, Usage }
import ./rules/sprig { Sprig }

// The sprig on the sheet, read back from the measurements that a screen reader is given.
pub fn sprig_shown(tab: BrowserTab) -> Sprig {
  label = tab.attribute(css(".sheet"), "aria-label") else panic("the sheet has no label")
  numbers = label.split(';').list().map(part => first_number(part))
  Sprig {
    width: numbers[0],
    widest: numbers[1],
    depth: numbers[2],
    teeth: numbers[3],
    tip: numbers[4],
    leaves: numbers[5],
  }
}

fn first_number(text: Str) -> Int {
  words = text.replace("%", " ").replace("°", " ")
  words.words().list().filter_map(word => word.to_int()).first() else panic("no number in {text}")
}

pub fn skip_round(tab: BrowserTab) {
  tab.click("I don't know")
  tab.click("Next sprig")
}

pub fn saved_notebook(tab: BrowserTab) -> Notebook {
  text = tab.stored(:local, "notebook") else return Notebook {}
  json.try_decode<Notebook>(text) else panic("the saved notebook can't be read")
}

// Opens the page for someone who has already played.
pub fn open_with(usages: [Usage], rounds_done: Size = 6) -> BrowserTab {
  tab = open_blank_tab()
  tab.store(:local, "notebook", json.encode(Notebook { usages, rounds_done }))
  tab.visit("/")
  tab
}
