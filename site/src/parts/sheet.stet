// The herbarium sheet, with the sprig, one of its leaves and two close-ups.
import ../rules/sprig { Dial, Sprig }
import ../wording
import ./pictures { EdgeLens, LeafPicture, SprigPicture, TipLens }

// `dashed` is a sprig that would have fitted. Its leaf is drawn over this one's, if they differ.
// Any children are placed over the large leaf.
pub view Sheet(sprig: Sprig, dashed: Sprig? = none, children: view() = view() {}) {
  live outline = if dashed?.grafted(:arrangement, sprig) == sprig { none } else { dashed }

  // Someone who can't see the drawing gets its measurements, which don't give its names away.
  live measurements = Dial.all.map(dial => wording.reading(dial, sprig.at(dial))).join("; ")

  <div class="sheet" role="img" aria-label="A sprig: {@measurements}">
    <div class="whole-sprig"><SprigPicture sprig={sprig}/></div>
    <div class="one-leaf">
      <LeafPicture sprig={sprig} dashed={@outline}/> if @outline is not none {
        <p class="legend">"Dashed: a leaf that fits"</p>
      }
      children()
    </div>
    <div class="lenses">
      <div><TipLens sprig={sprig}/>"tip"</div>
      <div><EdgeLens sprig={sprig}/>"edge"</div>
    </div>
  </div>
}
