import test_tabs { BrowserTab, css, open_tab }

import ../drawing/leaf
import ../helpers { finding_shown, open_with, saved_notebook, skip_round, sprig_shown }
import ../rules/glossary { Term }
import ../rules/notebook { Notebook, Usage }
import ../rules/samples { right_uses }

with test_tabs

// Everyone's first round asks for a lanceolate leaf.
fn draw_first_round(width: Int, widest: Int) -> BrowserTab {
  tab = open_tab("/")
  expect tab.texts(css("h2")) == ["Leaves lanceolate."]
  tab.type("Leaf width", "{width}")
  tab.type("Widest point", "{widest}")
  tab
}

test "a leaf at the very corner of the stated ranges is accepted" {
  tab = draw_first_round(33, 40)
  tab.click("Check")
  expect tab.is_visible("That fits the description.")
  expect tab.count(css(".lesson.right")) == 1 and tab.count(css(".dashed-leaf")) == 0
}

test "features that the description leaves out aren't marked" {
  tab = draw_first_round(20, 30)
  tab.type("Edge cuts", "60")
  tab.type("Tip", "300")
  tab.type("Leaves at a node", "5")
  tab.click("Check")
  expect tab.is_visible("That fits the description.")
  expect tab.texts(css(".lesson dfn")) == ["lanceolate"]
}

test "a miss is named, measured and drawn over" {
  tab = draw_first_round(34, 30)
  tab.click("Check")
  expect tab.is_visible("That doesn't fit the description.")
  expect tab.texts(css(".remark")) == ["What you drew is ovate."]
  expect tab.texts(css(".gauge span")) == ["13–33% as wide as long", "widest 20–40% of the way up"]
  expect tab.texts(css(".gauge b")) == ["yours: 34%", "yours: 30%"]
  expect tab.texts(css(".gauge.outside b")) == ["yours: 34%"]
  expect tab.attribute(css(".lesson .blade"), "d")
    == leaf.outline_path(Sprig { width: 23, widest: 27 })
  expect tab.attribute(css(".dashed-leaf"), "d")
    == leaf.outline_path(Sprig { width: 23, widest: 27 })
  expect tab.is_visible("Dashed: a leaf that fits")
}

test "an untouched sprig can't be checked" {
  tab = open_tab("/")
  expect tab.is_disabled("Check")
  tab.type("Leaf width", "20")
  expect not tab.is_disabled("Check")
}

fn move_away_and_back(tab: BrowserTab, slider: Str, away: Int) {
  began = tab.value(slider)
  tab.type(slider, "{away}")
  tab.type(slider, began)
}

test "she can give the leaf that the round began with, by moving one of its sliders away and back" {
  tab = open_tab("/")
  expect tab.has_text(css(".hint"), "If it already looks right, move its slider away and back.")
  move_away_and_back(tab, "Tip", 120)
  expect tab.is_disabled("Check")

  move_away_and_back(tab, "Leaf width", 50)
  expect sprig_shown(tab) == Sprig { width: 44, widest: 50 } and tab.is_enabled("Check")
  tab.click("Check")
  expect tab.is_visible("That doesn't fit the description.")
  expect finding_shown(tab, :lanceolate) == "used for elliptic"
}

test "someone who doesn't know is shown a sprig that fits" {
  tab = open_tab("/")
  tab.click("I don't know")
  expect tab.is_visible("Here's a sprig that fits.")
  expect tab.texts(css(".gauge b")) == ["this one: 23%", "this one: 27%"]
  expect tab.attribute(css(".one-leaf .blade"), "d")
    == leaf.outline_path(Sprig { width: 23, widest: 27 })
}

test "the sprig that she's shown keeps whatever of hers fits or is left out" {
  (width, shown) = each(
    (30, Sprig { width: 30, widest: 38, tip: 250 }),
    (34, Sprig { width: 23, widest: 27, tip: 250 }),
  )
  tab = draw_first_round(width, 38)
  tab.type("Tip", "250")
  tab.click("I don't know")
  expect sprig_shown(tab) == shown and tab.count(css(".dashed-leaf")) == 0
  expect saved_notebook(tab) == Notebook { rounds_done: 1 }
}

test "a wrong arrangement is named and measured, and has no dashed leaf" {
  tab = open_with(right_uses(Term.all.filter(it => it != :opposite)), rounds_done: 3)
  while tab.texts(css("h2")) != ["Leaves opposite."] { tab.reload() }

  tab.type("Leaves at a node", "5")
  tab.click("Check")
  expect tab.is_visible("That doesn't fit the description.")
  expect tab.texts(css(".remark")) == ["What you drew is whorled."]
  expect tab.texts(css(".gauge p > *")) == ["2 leaves at a node", "yours: 5"]
  expect tab.count(css(".dashed-leaf")) == 0 and not tab.is_visible("Dashed: a leaf that fits")
}

test "only round 1's hint asks for a guess" {
  tab = open_tab("/")
  expect tab.texts(css(".hint"))[0].starts_with("Shape the leaf that the word brings to mind")
  for _ in 0..3 { skip_round(tab) }
  expect tab.texts(css(".hint"))[0].starts_with("Change a described feature before you check.")
}

test "a double click on “I don't know” shows the answer, and counts as one round" {
  tab = open_tab("/")
  tab.double_click("I don't know")
  expect tab.is_visible("Here's a sprig that fits.")
  expect saved_notebook(tab) == Notebook { rounds_done: 1 }
}

test "a double click on Check doesn't skip the answer" {
  tab = draw_first_round(20, 30)
  tab.double_click("Check")
  expect tab.is_visible("That fits the description.")
}

test "the focus moves to the next step, so that Enter goes on" {
  tab = draw_first_round(20, 30)
  tab.click("Check")
  expect tab.is_focused("Next sprig")
  tab.press("enter")
  expect tab.has_text(css(".eyebrow"), "Round 2") and tab.is_focused(css("h2"))
}

test "a half-shaped sprig waits while another screen is open" {
  tab = draw_first_round(20, 30)
  tab.click("Explore")
  tab.type("Leaf width", "90")
  tab.click("Practise")
  expect tab.value("Leaf width") == "20"
}

test "a mistake that completes a swap says so, and a first mistake doesn't" {
  first = draw_first_round(20, 70)
  first.click("Check")
  expect first.count(css(".pattern")) == 0

  tab = open_with(
    [Usage { term: :oblanceolate, sprig: Sprig { width: 20, widest: 25 } }],
    rounds_done: 0,
  )
  tab.type("Leaf width", "20")
  tab.type("Widest point", "70")
  tab.click("Check")
  expect tab.texts(css(".pattern")) == [
    "You seem to have “lanceolate” and “oblanceolate” the wrong way round: you've used each for the other.",
  ]
}

test "a gauge's band and pin are where its numbers say" {
  tab = draw_first_round(52, 30)
  tab.click("Check")

  // The track has a cell for each of the 97 widths, from 4 to 100.
  track = tab.bounding_box(css(".outside .track"))
  (band, pin) = (tab.bounding_box(css(".outside .band")), tab.bounding_box(css(".outside .pin")))
  cell = track.width / 97.0
  expect (band.x - track.x).is_near(9.0 * cell, 0.5) and band.width.is_near(21.0 * cell, 0.5)
  expect (pin.x + pin.width / 2.0 - track.x).is_near(48.5 * cell, 0.5)
}
