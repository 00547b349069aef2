// The sliders that shape a sprig. There's one for each dial, and it spans the dial's whole range.
import ../rules/sprig { Dial, Sprig }
import ../wording
import ./double_click { FirstClick }
import ./finger { Finger }

pub view Controls(sprig: Sprig, on.change: Sprig) {
  <div class="controls">
    for dial in Dial.all {
      words = wording.control(dial)
      is_idle = sprig.is_idle(dial)
      <div class="control" class.idle={is_idle}>
        <label for="dial-{dial.name}">{words.label}</label>
        <Slider
          id="dial-{dial.name}"
          dial={dial}
          setting={sprig.at(dial)}
          on.turn={on.change(sprig.turned(dial, value))}
        />
        <div class="ends" aria-hidden="true">
          if is_idle {
            <span>"Cut the edge to see its teeth"</span>
          } else {
            <span>{words.low}</span>
            <span>{words.high}</span>
          }
        </div>
      </div>
    }
  </div>
}

// Two things could move a slider when she doesn't mean to, and each has its own guard. `finger`
// keeps out a swipe that scrolls, and `first_click` the rest of a double click on a button.
view Slider(dial: Dial, setting: Int, on.turn: Int, ...input) {
  var finger = Finger()
  var first_click = FirstClick()

  // A finger that isn't scrolling sets the slider, unless it's the second tap of a double tap.
  fn let_finger_through() {
    if @first_click.is_repeated_by(@finger.landing) { return }
    if @finger.stop_holding_back() is some(wanted) { on.turn(wanted) }
  }

  <input
    ...
    type="range"
    min={dial.range.low}
    max={dial.range.high}
    aria-valuetext={wording.reading(dial, setting)}
    value={setting}
    on.input={if @finger.offer(value) is some(wanted) { on.turn(wanted) }}
    on.mousedown={if @first_click.is_repeated_by(event) { event.prevent_default() }}
    on.pointerdown={@finger.land(event)}
    on.touchstart={@finger.start_holding_back()}
    on.pointermove={if @finger.is_drag(event) { let_finger_through() }}
    on.pointerup={if @finger.is_tap(event) { let_finger_through() }}
    on.touchend={_ = @finger.stop_holding_back()}
    on.touchcancel={_ = @finger.stop_holding_back()}
  />
}
