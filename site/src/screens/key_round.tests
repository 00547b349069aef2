import json
import test_tabs { BrowserTab, css, open_blank_tab, open_tab, wait }

import ../drawing/leaf
import ../helpers {
  can_see_the_focus, finding_shown, open_with, plant_shown, saved_notebook, skip_round, sprig_shown,
}
import ../rules/glossary { Term }
import ../rules/notebook { Notebook, Usage }
import ../rules/samples { right_uses }
import ../rules/sprig { Sprig }

with test_tabs

const to_jarrah: List<Text> = [
  "Leaves alternate",
  "Edges entire",
  "Leaves lanceolate or oblanceolate",
  "Leaves lanceolate",
  "Tips acuminate",
]

const to_karri_oak: List<Text> = [
  "Leaves alternate",
  "Edges dentate, serrate or lobed",
  "Edges lobed",
  "Leaves ovate",
]

const to_moort: List<Text> = [
  "Leaves alternate",
  "Edges entire",
  "Leaves ovate, obovate or orbicular",
  "Leaves orbicular",
]

const neither_fits: Text = `If neither lead fits, go back, or press "I don't know".`

fn start_key_round(tab: BrowserTab) {
  tab.click("Key")
  tab.click("Key out a sprig")
}

// Has this plant drawn, by leaving it as the only one unticked. Then the ticks are set to `ticked`.
fn open_key_round(plant: Plant, ticked: [Plant] = [], usages: [Usage] = []) -> BrowserTab {
  tab = open_with([], ticked: Plant.all.filter(it => it != plant))
  start_key_round(tab)
  tab.store(:local, "notebook", json.encode(Notebook { usages, rounds_done: 6, ticked }))
  expect plant_shown(tab) == plant
  tab
}

fn follow(tab: BrowserTab, leads: [Text]) {
  for lead in leads {
    expect tab.is_disabled("Check")
    tab.click(lead)
  }
}

fn tally(tab: BrowserTab) -> Text {
  tab.click("Key")
  tab.texts(css(".tally"))[0]
}

test "she can go back from a wrong lead, and keying out Jarrah ticks it and notes no word" {
  tab = open_key_round(:jarrah)
  expect tab.is_disabled("Back")
  tab.click("Leaves opposite or whorled")
  expect tab.texts(css("#couplet > *"))
    == ["Couplet 13", "Leaves opposite", "Leaves whorled", neither_fits]
  expect tab.texts(css(".trail li")) == ["1 Leaves opposite or whorled"]
  tab.click("Back")
  follow(tab, to_jarrah)
  expect tab.texts(css(".trail li span")) == to_jarrah
  expect tab.texts(css("#place")) == ["You've reached Jarrah, Eucalyptus marginata"]
  tab.click("Check")
  expect tab.is_visible("That's right: this is Jarrah.")
  expect tab.texts(css(".right-way .wording")) == to_jarrah
  expect tab.count(css(".wrong, .reached")) == 0
  expect saved_notebook(tab) == Notebook { rounds_done: 7, ticked: [:jarrah] }

  expect tally(tab) == "1 of 20 keyed out"
  tab.reload()
  expect tally(tab) == "1 of 20 keyed out" and tab.texts(css(".ticked .plant")) == ["Jarrah"]
  start_key_round(tab)
  expect plant_shown(tab) != :jarrah
}

test "until Check, the page says the same whichever plant was drawn" {
  var seen = List<List<Text>>()
  for plant in [Plant.jarrah, :rice_flower] {
    tab = open_key_round(plant)
    var texts = List<Text>()
    for lead in to_jarrah {
      tab.click(lead)
      texts.append(tab.texts(css(".bench > header, .panel")))
    }

    seen.push(texts)
    tab.close()
  }

  expect seen[0].size == 10 and seen[0] == seen[1]
}

test "every couplet says what to do if neither lead fits, until she reaches a plant" {
  tab = open_key_round(each(Plant.jarrah, Plant.rice_flower))
  for lead in to_jarrah {
    expect tab.is_visible(neither_fits)
    tab.click(lead)
  }

  expect not tab.is_visible(neither_fits)
  tab.click("Back")
  expect tab.is_visible(neither_fits)
  tab.click("I don't know")
  expect not tab.is_visible(neither_fits)
}

test "a key round draws nothing hard, even when all twenty words agree so far" {
  tab = open_with(
    right_uses(Term.all),
    rounds_done: 9,
    ticked: Plant.all.filter(it => it != :karri_oak),
  )
  sprig = sprig_shown(tab)
  expect 53 <= sprig.width <= 84 and 23 <= sprig.widest <= 31
  expect 38 <= sprig.depth <= 52 and 113 <= sprig.tip <= 140
  follow(tab, to_karri_oak)
  tab.click(each("Check", "I don't know"))
  expect not tab.screen().contains("hard")
}

test "Back stays where it is when she reaches a plant, in any window" {
  set_time_limit(120s)
  tab = open_key_round(:jarrah)
  tab.resize(each(320, 340, 390, 900, 1280), 700)
  height = tab.bounding_box(css("#couplet")).height
  for lead in to_moort { tab.press_in(lead, "enter") }

  expect tab.bounding_box(css("#couplet")).height == height
}

test "a key round that she asks for takes the unfinished round's number" {
  tab = open_tab("/")
  skip_round(tab)
  start_key_round(tab)
  expect tab.texts(css(".eyebrow")) == ["Round 2 · Key it out"]
  follow(tab, to_moort)
  tab.click("Check")
  tab.click("Next sprig")
  expect tab.has_text(css(".eyebrow"), "Round 3 ·")
}

test "an unfinished key round outlasts a look at the key, but not a reload" {
  tab = open_key_round(:rice_flower)
  follow(tab, to_moort)
  tab.click("Key")
  tab.click("Practise")
  expect tab.texts(css(".trail li span")) == to_moort
  tab.reload()
  expect tab.texts(css(".eyebrow")) == ["Round 7 · Shape a sprig to fit"]
  expect saved_notebook(tab) == Notebook { rounds_done: 6 }
}

test "a double click takes one lead" {
  tab = open_key_round(:jarrah)
  tab.double_click("Leaves alternate")
  expect tab.texts(css(".trail li span")) == ["Leaves alternate"]
}

test "only the first wrong lead is marked, and its one word is noted for the sprig" {
  tab = open_key_round(:rice_flower)
  sprig = sprig_shown(tab)
  follow(tab, to_karri_oak)
  tab.click("Check")
  expect tab.is_visible("That's not the plant: this is Coastal rice flower.")
  expect tab.texts(css(".her-way .wording")) == to_karri_oak
  expect tab.texts(css(".way .wrong")) == ["1 Leaves alternate"] and tab.count(css(".cross")) == 1
  expect tab.texts(css(".remark"))
    == ["This sprig is opposite (in pairs, facing each other across the stem)."]
  expect tab.texts(css(".right-way li")) == [
    "1 Leaves opposite or whorled",
    "13 Leaves opposite",
    "14 Edges entire",
    "15 Leaves elliptic",
  ]

  expect saved_notebook(tab)
    == Notebook { usages: [Usage { term: :alternate, sprig }], rounds_done: 7 }
  expect finding_shown(tab, :alternate) == "used for opposite"

  tab.click("Practise")
  tab.click("Next sprig")
  skip_round(tab)
  expect tab.texts(css(".eyebrow")) == ["Round 9 · Between two meanings"]
  tab.click("I don't know")
  expect tab.is_visible("It lies between your alternate and the glossary's.")
}

test "a first wrong lead of several words is marked, and notes nothing" {
  tab = open_key_round(:marri)
  follow(tab, to_karri_oak)
  tab.click("Check")
  expect tab.texts(css(".wrong")) == ["2 Edges dentate, serrate or lobed"]
  expect tab.texts(css(".remark")) == ["This sprig is entire (smooth, with no teeth to speak of)."]
  expect saved_notebook(tab) == Notebook { rounds_done: 7 }
}

test "a wrong answer draws the plant that she reached, and unticks only the one that was drawn" {
  tab = open_key_round(:parrot_bush, ticked: Plant.all)
  sprig = sprig_shown(tab)
  follow(tab, to_moort)
  expect tab.count(css(".sheet")) == 1
  tab.click("Check")
  expect tab.texts(css(".reached h3")) == ["You reached Moort, Eucalyptus platypus"]
  expect tab.attribute(css(".reached .one-leaf .blade"), "d")
    == leaf.outline_path(Sprig { width: 94, widest: 50, tip: 127 })
  expect sprig_shown(tab) == sprig
  expect saved_notebook(tab).usages == [Usage { term: :entire, sprig }]

  expect tally(tab) == "19 of 20 keyed out"
  ticked = tab.texts(css(".ticked .plant"))
  expect ticked.has("Moort") and not ticked.has("Parrot bush")
  tab.click("Key out a sprig")
  expect plant_shown(tab) == :parrot_bush
}

test "someone who doesn't know is shown the way, and no use or tick changes" {
  tab = open_key_round(:parrot_bush, ticked: Plant.all)
  follow(tab, to_moort[..each(0, 2, to_moort.size)])
  tab.click("I don't know")
  expect tab.is_visible("This is Parrot bush.") and tab.count(css(".wrong, .reached")) == 0
  expect tab.texts(css(".right-way .wording")) == [
    "Leaves alternate", "Edges dentate, serrate or lobed", "Edges dentate or serrate",
    "Edges dentate", "Leaves obovate",
  ]

  expect saved_notebook(tab) == Notebook { rounds_done: 7, ticked: Plant.all }
  expect tally(tab) == "20 of 20 keyed out"
}

test "a wrong lead counts toward a swap, and its card says so" {
  earlier = Usage { term: :acute, sprig: Sprig { tip: 20 } }
  tab = open_key_round(:peppermint, usages: [earlier])
  follow(tab, to_jarrah)
  tab.click("Check")
  expect tab.texts(css(".lesson.wrong dfn")) == ["acuminate"]
  expect tab.has_text(css(".pattern"), "“acuminate” and “acute” the wrong way round")
}

test "a notebook from before the key opens whole with no ticks, and starting afresh clears them" {
  tab = open_blank_tab()
  ovate =
    `{"term":"ovate","sprig":{"width":60,"widest":70,"depth":0,"teeth":15,"tip":78,"leaves":1}}`
  obovate =
    `{"term":"obovate","sprig":{"width":60,"widest":30,"depth":0,"teeth":15,"tip":78,"leaves":1}}`
  tab.store(:local, "notebook", `{"usages":[` + "{ovate},{obovate}" + `],"rounds_done":40}`)
  tab.visit("/")
  expect tab.has_text(css(".eyebrow"), "Round 41 ·")
  tab.click("Your meanings")
  expect tab.texts(css(".troubled small")) == ["swapped with obovate", "swapped with ovate"]
  expect tally(tab) == "0 of 20 keyed out"

  tab.click("Key out a sprig")
  follow(tab, way_to(plant_shown(tab)).map(it => wording.lead(it)))
  tab.click("Check")
  expect tally(tab) == "1 of 20 keyed out"
  expect saved_notebook(tab).usages == [
    Usage { term: :ovate, sprig: Sprig { width: 60, widest: 70 } },
    Usage { term: :obovate, sprig: Sprig { width: 60, widest: 30 } },
  ]

  tab.click("Your meanings")
  tab.click("Start afresh")
  tab.click("Forget them")
  expect tally(tab) == "0 of 20 keyed out"
}

test "two tabs with a key round open in each both keep their tick" {
  (first, second) = (open_key_round(:jarrah), open_key_round(:moort))
  follow(first, to_jarrah)
  follow(second, to_moort)
  first.click("Check")
  second.click("Check")
  expect saved_notebook(first) == Notebook { rounds_done: 8, ticked: [:jarrah, :moort] }
}

test "a key round can be played from the keyboard" {
  tab = open_key_round(:poison)
  expect tab.is_focused(css("#question"))

  // She takes the first lead, goes back, and takes the second three times.
  for key in ["tab", "enter", "tab", "tab", "tab", "space"] { tab.press(key) }
  for _ in 0..3 {
    expect tab.is_focused(css("#couplet"))
    for key in ["tab", "tab", "enter"] { tab.press(key) }
  }

  for key in ["tab", "tab", "enter"] { tab.press(key) }
  expect tab.is_visible("That's right: this is Heart-leaf poison.")
  expect tab.is_focused("Next sprig")
}

test "each lead and Back are in sight when they're tabbed to, from either side, in any window" {
  set_time_limit(120s)
  (width, height) = each((320, 256), (390, 700), (640, 400), (853, 533), (1280, 450))
  tab = open_key_round(:jarrah)
  tab.resize(width, height)
  for lead in to_karri_oak[..3] { tab.press_in(lead, "enter") }

  for key in ["tab", "tab", "tab", "shift+tab", "shift+tab"] {
    tab.press(key)
    expect tab.count(css(".lead:focus, .trail :focus")) == 1 and can_see_the_focus(tab, height)
  }
}

test "on a phone, the couplet and Back stay in sight as she taps, and the marks fit" {
  set_time_limit(120s)
  tab = open_key_round(:bull_banksia)
  tab.resize(each(340, 390), 700)
  for lead in to_jarrah {
    tab.tap(lead)
    wait(1s)
    expect tab.is_focused(css("#couplet")) and can_see_the_focus(tab, 700)
    back = tab.bounding_box("Back")
    expect back.y + back.height <= tab.bounding_box(css(".actions")).y
    expect not tab.overflows_horizontally(css("html"))
  }

  tab.tap("Check")
  expect tab.count(css(".reached")) == 1 and not tab.overflows_horizontally(css("html"))
}
