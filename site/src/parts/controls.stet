// The sliders that shape a sprig. There's one for each dial, and it spans the dial's whole range.
import ../rules/sprig { Dial, Sprig }
import ../wording

pub view Controls(sprig: Sprig, on.change: Sprig) {
  <div class="controls">
    for dial in Dial.all {
      words = wording.control(dial)
      is_idle = sprig.is_idle(dial)
      <div class="control" class.idle={is_idle}>
        <label for="dial-{dial.name}">{words.label}</label>
        <input
          id="dial-{dial.name}"
          type="range"
          min={dial.range.low}
          max={dial.range.high}
          aria-valuetext={wording.reading(dial, sprig.at(dial))}
          value={sprig.at(dial)}
          on.input={on.change(sprig.turned(dial, value))}
        />
        <div class="ends" aria-hidden="true">
          if is_idle {
            <span>"Cut the edge to see its teeth"</span>
          } else {
            <span>{words.low}</span>
            <span>{words.high}</span>
          }
        </div>
      </div>
    }
  </div>
}
