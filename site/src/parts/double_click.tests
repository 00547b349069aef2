import json
import test_tabs { BrowserTab, css, wait }

import ../helpers { open_with, sprig_shown }
import ../rules/borders { example }
import ../rules/glossary { Term }
import ../rules/notebook { Notebook }
import ../rules/sprig { Dial }

with test_tabs

test "a double click on Next sprig leaves round 16 untouched, and a click a second later sets its tip" {
  set_time_limit(120s)
  tab = open_with([])
  var times_over_a_slider = 0
  for _ in 0..30 {
    tab.store(:local, "notebook", json.encode(Notebook { rounds_done: 14 }))
    tab.reload()
    tab.click("I don't know")
    wait(1s)
    tab.double_click("Next sprig")
    expect tab.has_text(css(".eyebrow"), "Round 16 · Shape")
    expect tab.is_disabled("Check")

    // Every dial begins where one of the glossary's examples has it.
    sprig = sprig_shown(tab)
    expect Dial.all.all(dial => Term.all.any(term => example(term).at(dial) == sprig.at(dial)))
    if tab.count(css("#dial-tip:hover")) == 0 { continue }

    times_over_a_slider += 1
    wait(1s)
    tab.pointer_down()
    tab.pointer_up()
    expect sprig_shown(tab).tip == 87
  }

  expect times_over_a_slider >= 3
}
