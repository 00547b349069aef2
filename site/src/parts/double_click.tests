import json
import test_tabs { BrowserTab, css, wait }

import ../helpers { open_with, sprig_shown }
import ../rules/borders { example }
import ../rules/glossary { Term }
import ../rules/notebook { Notebook, Usage }
import ../rules/sprig { Dial, Sprig }

with test_tabs

test "a double click on Next sprig leaves round 16 untouched, and a click a second later sets its tip" {
  set_time_limit(120s)
  tab = open_with([])
  var times_over_a_slider = 0
  for _ in 0..30 {
    tab.store(:local, "notebook", json.encode(Notebook { rounds_done: 14 }))
    tab.reload()
    tab.click("I don't know")
    wait(1s)
    tab.double_click("Next sprig")
    expect tab.has_text(css(".eyebrow"), "Round 16 · Shape")
    expect tab.is_disabled("Check")

    // Every dial begins where one of the glossary's examples has it.
    sprig = sprig_shown(tab)
    expect Dial.all.all(dial => Term.all.any(term => example(term).at(dial) == sprig.at(dial)))

    // A slider also counts as hovered when its label is.
    if tab.count(css("label:not(:hover) + #dial-tip:hover")) == 0 { continue }

    times_over_a_slider += 1
    wait(1s)
    tab.pointer_down()
    tab.pointer_up()
    expect sprig_shown(tab).tip == 87
  }

  expect times_over_a_slider >= 3
}

type Device = mouse | finger

// Presses at a place in the window, with a hand that slips three pixels before it lets go.
fn press_at(tab: BrowserTab, device: Device, x: F64, y: F64) {
  page = css("html")
  down = y - tab.bounding_box(page).y
  match device {
    :mouse => {
      tab.point_at(page, x, down)
      tab.pointer_down()
      tab.point_at(page, x + 3.0, down)
      tab.pointer_up()
    }
    :finger => {
      tab.finger_down(page, x, down)
      tab.finger_move(page, x + 3.0, down)
      tab.finger_up()
    }
  }
}

// Goes to where a button that starts a round can be pressed.
fn open_at(button: Str, width: Int, height: Int, rounds_done: Size) -> BrowserTab {
  tab = open_with([Usage { term: :linear, sprig: Sprig {} }], rounds_done: rounds_done)
  tab.resize(width, height)
  way: List<Text> = match button {
    "Next sprig" => ["I don't know"]
    "Key out a sprig" => ["Key"]
    "Try one in between" => ["Your meanings"]
    else => ["Your meanings", "Start afresh"]
  }

  for step in way {
    tab.click(step)
    wait(1s)
  }

  tab.hover(button)
  tab
}

// Presses the middle of a button, and returns where that was in the window.
fn press_button(tab: BrowserTab, device: Device, button: Str) -> (F64, F64) {
  box = tab.bounding_box(button)
  if device == :mouse { tab.click(button) } else { tab.tap(button) }
  (box.x + box.width / 2.0, box.y + box.height / 2.0)
}

test "every round opens untouched, whichever button is pressed two or three times to start it" {
  set_time_limit(120s)
  (button, rounds_done) = each(
    ("Next sprig", 5),
    ("Next sprig", 8),
    ("Next sprig", 12),
    ("Key out a sprig", 6),
    ("Try one in between", 6),
    ("Forget them", 6),
  )
  (width, height) = each((390, 500), (1000, 560), (1280, 800))
  device = each(Device.mouse, Device.finger)
  tab = open_at(button, width, height, rounds_done)
  (x, y) = press_button(tab, device, button)
  expect tab.is_disabled("Check")

  as_dealt = tab.screen()
  for _ in 0..2 {
    wait(150ms)
    press_at(tab, device, x, y)
    expect tab.screen() == as_dealt
  }
}

test "the slider or the ring that a double click lands on takes a press a second later" {
  set_time_limit(120s)

  // The button is over "Edge cuts" in the first window, and over the ring in the second.
  (width, height) = each((1000, 560), (390, 500))
  device = each(Device.mouse, Device.finger)
  tab = open_at("Forget them", width, height, 6)
  (x, y) = press_button(tab, device, "Forget them")
  press_at(tab, device, x, y)
  expect sprig_shown(tab) == Sprig {}

  wait(1s)
  press_at(tab, device, x, y)
  expect sprig_shown(tab) != Sprig {}
}
