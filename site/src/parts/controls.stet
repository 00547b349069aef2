// The sliders that shape a sprig. There's one for each dial, and it spans the dial's whole range.
import ../rules/sprig { Dial, Sprig }
import ../wording
import ./double_click { FirstClick }

pub view Controls(sprig: Sprig, on.change: Sprig) {
  <div class="controls">
    for dial in Dial.all {
      words = wording.control(dial)
      is_idle = sprig.is_idle(dial)
      <div class="control" class.idle={is_idle}>
        <label for="dial-{dial.name}">{words.label}</label>
        <Slider
          id="dial-{dial.name}"
          dial={dial}
          setting={sprig.at(dial)}
          on.turn={on.change(sprig.turned(dial, value))}
        />
        <div class="ends" aria-hidden="true">
          if is_idle {
            <span>"Cut the edge to see its teeth"</span>
          } else {
            <span>{words.low}</span>
            <span>{words.high}</span>
          }
        </div>
      </div>
    }
  </div>
}

// The browser moves a slider as soon as a finger lands on it, though that finger may go on to
// scroll the page. So the setting is held back until the finger lifts or goes sideways. A finger
// that's scrolling sends no more pointer events, and its touch ends with the setting unused.
view Slider(dial: Dial, setting: Int, on.turn: Int, ...input) {
  var is_holding_back = false
  var held: Int? = none
  var landing = PointerEvent {}
  var first_click = FirstClick()

  fn hear(wanted: Int) {
    if @is_holding_back { @held = wanted } else { on.turn(wanted) }
  }

  // The second tap of a double tap on a button is never let through.
  fn let_through() {
    if not @is_holding_back or @first_click.is_repeated_by(@landing) { return }
    if @held is some(wanted) { on.turn(wanted) }
    stop_holding_back()
  }

  fn stop_holding_back() {
    @is_holding_back = false
    @held = none
  }

  <input
    ...
    type="range"
    min={dial.range.low}
    max={dial.range.high}
    aria-valuetext={wording.reading(dial, setting)}
    value={setting}
    on.input={hear(value)}
    on.mousedown={if @first_click.is_repeated_by(event) { event.prevent_default() }}
    on.pointerdown={@landing = event}
    on.touchstart={@is_holding_back = true}
    on.pointermove={if went_sideways(@landing, event) { let_through() }}
    on.pointerup={if not has_scrolled(@landing, event) { let_through() }}
    on.touchend={stop_holding_back()}
    on.touchcancel={stop_holding_back()}
  />
}

// By the time that a finger has gone this many pixels, the browser has chosen whether to scroll.
const wobble = 15.0

fn went_sideways(from: PointerEvent, to: PointerEvent) -> Bool {
  (to.client_x - from.client_x).abs() > max(wobble, (to.client_y - from.client_y).abs())
}

// Whether the slider has moved in the window, as it does under a finger that stops a gliding page.
fn has_scrolled(from: PointerEvent, to: PointerEvent) -> Bool {
  ((to.client_y - to.y) - (from.client_y - from.y)).abs() >= 1.0
}
