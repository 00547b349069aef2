import test_tabs { BrowserTab, css, open_blank_tab, open_tab }

import ./drawing/leaf
import ./helpers {
  can_see_the_focus, finding_shown, open_with, saved_notebook, skip_round, sprig_shown,
}
import ./rules/borders { example, is_clear }
import ./rules/glossary { Term, term_of }
import ./rules/notebook { Notebook, Usage }
import ./rules/sprig { Feature, Sprig }

with test_tabs

fn answer_first_round(tab: BrowserTab, width: Int) {
  tab.type("Leaf width", "{width}")
  tab.click("Check")
}

// Presses a slider's track, this share of the way along.
fn press_track(tab: BrowserTab, slider: Str, share: F64) {
  track = tab.bounding_box(slider)
  tab.point_at(slider, track.width * share, track.height / 2.0)
  tab.pointer_down()
  tab.pointer_up()
}

test "the README's first round goes as it says" {
  tab = open_tab("/")
  expect tab.is_visible("Leaves lanceolate.")
  press_track(tab, "Widest point", 0.01)
  tab.click("Check")
  expect tab.texts(css("#verdict, .remark"))
    == ["That doesn't fit the description.", "What you drew is ovate."]
  expect tab.texts(css(".gauge.outside p > *")) == ["13–33% as wide as long", "yours: 44%"]

  expect finding_shown(tab, :lanceolate) == "used for ovate"
  tab.click("Try one in between")
  expect tab.is_visible("How would a key describe this sprig?")
  tab.click("ovate")
  tab.click("Check")
  expect tab.is_visible("That's what the glossary calls it.")
  expect finding_shown(tab, :lanceolate) == "no evidence yet"
  expect finding_shown(tab, :ovate) == "agrees so far"
}

test "the README's right answer to the first round fits" {
  tab = open_tab("/")
  press_track(tab, "Widest point", 0.01)
  press_track(tab, "Leaf width", 0.2)
  expect 20 <= sprig_shown(tab).width <= 26
  tab.click("Check")
  expect tab.is_visible("That fits the description.")
}

test "an answer is saved once, and the drill goes on from there after a reload" {
  tab = open_tab("/")
  answer_first_round(tab, 60)
  tab.reload()
  usage = Usage { term: :lanceolate, sprig: Sprig { width: 60 } }
  expect saved_notebook(tab) == Notebook { usages: [usage], rounds_done: 1 }
  expect tab.texts(css(".eyebrow")) == ["Round 2 · Name what's drawn"]
}

test "asking for the answer leaves no evidence" {
  tab = open_tab("/")
  tab.type("Leaf width", "60")
  tab.click("I don't know")
  expect saved_notebook(tab) == Notebook { rounds_done: 1 }
}

test "two tabs with a round open in each both add to the notebook" {
  (first, second) = (open_tab("/"), open_tab("/"))
  answer_first_round(first, 60)
  answer_first_round(second, 70)
  expect saved_notebook(first).usages.map(it => it.sprig.width) == [60, 70]
}

test "a saved notebook is read whole, and written back in the same form" {
  saved = `{"usages":[{"term":"serrate","sprig":{"width":44,"widest":50,"depth":12,"teeth":50,"tip":78,"leaves":1}}],"rounds_done":11,"ticked":["rice_flower","templetonia"]}`
  tab = open_blank_tab()
  tab.store(:local, "notebook", saved)
  tab.visit("/")
  expect tab.texts(css(".eyebrow")) == ["Round 12 · Between two meanings"]
  tab.click("I don't know")
  expect tab.stored(:local, "notebook") == saved.replace(":11,", ":12,")

  expect finding_shown(tab, :serrate) == "used for dentate"
  tab.click("Key")
  expect tab.texts(css(".ticked .plant")) == ["Cockies' tongues", "Coastal rice flower"]
}

test "a saved sprig that no control could draw is set aside" {
  tab = open_blank_tab()
  tab.store(:local, "notebook", `{"usages":[{"term":"ovate","sprig":{"width":0}}],"rounds_done":5}`)
  tab.visit("/")
  expect tab.texts(css("h2")) == ["Leaves lanceolate."]
}

// Reads the description off the page, and sets the sliders to the glossary's example of each word.
fn shape_to_fit(tab: BrowserTab) {
  sentence = tab.texts(css("h2"))[0].replace(",", "").replace(";", "").replace(".", "")
  for term in sentence.words().list().filter_map(word => Term.from_name(word)) {
    for dial in term.dials() {
      tab.type(css("#dial-{dial.name}"), "{example(term).at(dial)}")
    }
  }
}

fn name_what_is_drawn(tab: BrowserTab) {
  sprig = sprig_shown(tab)
  for feature in Feature.all {
    expect is_clear(sprig, feature)
    if tab.texts(css("legend")).has(feature.label) { tab.click(term_of(sprig, feature).name) }
  }
}

// Reads each couplet off the page, and takes the one lead that has a word for the sprig.
fn key_out_what_is_drawn(tab: BrowserTab) {
  sprig = sprig_shown(tab)
  while tab.is_disabled("Check") {
    fitting = tab.texts(css(".lead")).filter(lead => {
      words = lead.replace(",", "")
      words.words().list().filter_map(word => Term.from_name(word)).any(term => term.covers(sprig))
    })

    expect fitting.size == 1
    tab.click(fitting[0])
  }
}

test "someone who knows the words gets every round right, and is accused of nothing" {
  set_time_limit(120s)
  tab = open_tab("/")
  var key_rounds = List<Int>()
  for number in 1..=30 {
    if tab.has_text(css(".eyebrow"), "Key it out") {
      key_rounds.push(number)
      key_out_what_is_drawn(tab)
      tab.click("Check")
      expect tab.has_text(css("#verdict"), "That's right") and tab.count(css(".wrong")) == 0
      tab.click("Next sprig")
      continue
    }

    if tab.count(css("legend")) == 0 { shape_to_fit(tab) } else { name_what_is_drawn(tab) }
    tab.click("Check")
    expect tab.count(css(".lesson.right")) > 0 and tab.count(css(".lesson.wrong")) == 0
    tab.click("Next sprig")
  }

  expect key_rounds == [10, 15, 20, 25, 30]
  tab.click("Key")
  expect tab.texts(css(".tally")) == ["5 of 20 keyed out"]
  tab.click("Your meanings")
  expect tab.count(css(".troubled")) == 0 and tab.count(css(".agrees")) >= 15
}

test "twenty right key rounds tick all twenty plants, and leave a full notebook's uses alone" {
  set_time_limit(120s)
  usages = Term.all.flat_map(term => List.filled(5, Usage { term, sprig: Sprig {} }))
  tab = open_with(usages)
  tab.click("Key")
  for count in 1..=20 {
    tab.click("Key out a sprig")
    key_out_what_is_drawn(tab)
    tab.click("Check")
    tab.click("Key")
    expect tab.texts(css(".tally")) == ["{count} of 20 keyed out"]
  }

  expect saved_notebook(tab).usages == usages
}

test "a round of two words saves both, with the sprig that was on the sheet" {
  tab = open_with([], rounds_done: each(6, 7))
  if tab.count(css("legend")) == 0 { shape_to_fit(tab) } else { name_what_is_drawn(tab) }
  sprig = sprig_shown(tab)
  expect tab.attribute(css(".one-leaf .blade"), "d") == leaf.outline_path(sprig)
  tab.click("Check")

  marked = tab.texts(css(".lesson dfn")).filter_map(word => Term.from_name(word))
  expect marked.size == 2
  expect saved_notebook(tab).usages == marked.map(term => Usage { term, sprig })
}

test "every screen fits a small phone" {
  tab = open_with([Usage { term: :oblanceolate, sprig: Sprig {} }], rounds_done: 14)
  tab.resize(340, 700)
  for _ in 0..3 {
    expect not tab.overflows_horizontally(css("html"))
    skip_round(tab)
  }

  for screen in ["Key", "Your meanings", "Glossary", "Explore"] {
    tab.click(screen)
    expect not tab.overflows_horizontally(css("html"))
  }
}

test "every screen's tab is in sight on a phone" {
  tab = open_tab("/")
  tab.resize(each(320, 390, 450), 700)
  expect not tab.overflows_horizontally(css("[role=tablist]"))
}

test "clicking about at random breaks nothing" {
  set_time_limit(120s)
  open_with([Usage { term: :lobed, sprig: Sprig {} }]).run_random_steps(150)
}

test "clicking about at random in a key round breaks nothing" {
  set_time_limit(120s)
  tab = open_with([], rounds_done: 9)
  expect tab.texts(css(".eyebrow")) == ["Round 10 · Key it out"]
  tab.run_random_steps(100)
}

test "a shaping round and a naming round can be played from the keyboard" {
  tab = open_tab("/")
  tab.press_in("Leaf width", "left")
  expect sprig_shown(tab).width == 43
  tab.press_in("Check", "enter")
  tab.press("enter")
  for key in ["tab", "space", "tab", "enter"] { tab.press(key) }

  expect saved_notebook(tab).usages.size == 2
}

test "in a small window, tabbing back to a slider brings it out from under the sheet" {
  tab = open_tab("/")
  tab.resize(853, 533)
  tab.focus("Leaves at a node")
  for _ in 0..5 { tab.press("shift+tab") }
  expect tab.is_focused("Leaf width") and can_see_the_focus(tab, 533)
}

test "every slider and choice is in sight when it's tabbed to, from either side, in any window" {
  set_time_limit(120s)
  (width, height) = each((320, 256), (390, 700), (640, 400), (853, 533), (1280, 450))

  // These are a shaping round, a naming round of several words, and Explore.
  (rounds_done, label) = each((12, "Practise"), (13, "Practise"), (0, "Explore"))
  tab = open_with([], rounds_done: rounds_done)
  tab.resize(width, height)
  tab.click(label)
  stops = tab.count(css("input[type=range], fieldset"))
  tab.focus(css("#dial-width, fieldset:first-child label:first-of-type input"))
  for key in ["tab", "shift+tab"] {
    for _ in 1..stops {
      tab.press(key)
      expect tab.count(css("input:focus")) == 1 and can_see_the_focus(tab, height)
    }
  }
}
