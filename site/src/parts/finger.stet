// Tells a finger that's setting a slider from one that's scrolling the page. The browser moves a
// slider as soon as a finger lands on it, so the setting is held back until the finger taps or goes
// sideways. A finger that's scrolling sends no more pointer events, and its setting is never used.

type Mode =
  // No finger is down, or it's known to be setting the slider.
  | letting_through
  // This holds the latest setting, once the browser has made one.
  | holding_back(Int?)

pub type Finger { mode: Mode, pub readonly landing: PointerEvent }

pub fn Finger.new() -> Finger { Finger { mode: :letting_through, landing: PointerEvent {} } }

pub fn Finger.land(edit self, event: PointerEvent) { @landing = event }

pub fn Finger.start_holding_back(edit self) {
  if @mode == :letting_through { @mode = :holding_back(none) }
}

// Returns the setting if it can be used at once, and otherwise holds it back.
pub fn Finger.offer(edit self, setting: Int) -> Int? {
  if @mode == :letting_through { return setting }
  @mode = :holding_back(setting)
  none
}

// Returns the setting that was held back, if there was one.
pub fn Finger.stop_holding_back(edit self) -> Int? {
  :holding_back(held) = @mode else return none
  @mode = :letting_through
  held
}

// By the time that a finger has gone this many pixels, the browser has chosen whether to scroll.
const wobble = 15.0

// Whether this move shows that a finger that's being held back is dragging sideways.
pub fn Finger.is_drag(self, move: PointerEvent) -> Bool {
  (across, down) = (move.client_x - @landing.client_x, move.client_y - @landing.client_y)
  @mode is :holding_back(_) and across.abs() > max(wobble, down.abs())
}

// Whether this lift shows that it was tapping. It wasn't if the slider has moved in the window, as
// it does under a finger that stops a gliding page.
pub fn Finger.is_tap(self, lift: PointerEvent) -> Bool {
  scrolled = (lift.client_y - lift.y) - (@landing.client_y - @landing.y)
  @mode is :holding_back(_) and scrolled.abs() < 1.0
}

test "only the latest setting is held back, and it's given up once" {
  var finger = Finger()
  expect finger.offer(10) == 10
  finger.start_holding_back()
  expect finger.offer(20) is none and finger.offer(30) is none

  // A second finger that lands doesn't lose the first one's setting.
  finger.start_holding_back()
  expect finger.stop_holding_back() == 30
  expect finger.stop_holding_back() is none and finger.offer(40) == 40
}
