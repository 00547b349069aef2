// A button that starts or ends a round leaves something else under the pointer, where the rest of a
// double click would land. Stet drops a quick second click on a button or a word, and this file has
// two more guards.
// - The round's buttons, in `Actions`, act on a click. They ask `is_single`.
// - A slider and the ring move on a press, before there's any click. Each keeps a `FirstClick`.

// Whether a click is on its own, or the first of several, by the browser's count.
pub fn is_single(click: PointerEvent) -> Bool { click.click_count < 2 }

// A second press is within this many milliseconds and pixels of the first.
const soon = 500.0
const near = 50.0

var last_release: PointerEvent? = none

pub fn note_release(event: PointerEvent) { @last_release = event }

// The click or tap that brought a control on to the page. The control makes this as it appears.
pub type FirstClick { release: PointerEvent? }

pub fn FirstClick.new() -> FirstClick { FirstClick { release: @last_release } }

// Whether a press on the control is the rest of that double click. A mouse can be set to allow a
// slower one, so its own count goes too, until it begins a new click here.
pub fn FirstClick.is_repeated_by(edit self, press: PointerEvent) -> Bool {
  first = @release else return false
  distance = (press.client_x - first.client_x).hypot(press.client_y - first.client_y)
  if press.time_stamp - first.time_stamp < soon and distance < near { return true }
  if press.click_count == 1 { @release = none }
  press.click_count > 1
}

test "a slow double click is known by its count, until she clicks the control afresh" {
  var first = FirstClick { release: PointerEvent {} }
  presses = [2, 3, 1, 2].map(click_count => PointerEvent { time_stamp: 900.0, click_count })
  expect presses.map(press => first.is_repeated_by(press)) == [true, true, false, false]
}

test "a quick press somewhere else isn't part of a double click" {
  var first = FirstClick { release: PointerEvent {} }
  expect first.is_repeated_by(PointerEvent { time_stamp: 100.0, client_x: 20.0 })
  expect not first.is_repeated_by(PointerEvent { time_stamp: 100.0, client_x: 80.0 })
}
