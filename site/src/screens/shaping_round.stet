// The bench for a shaping round.
import ../parts/actions { Actions }
import ../parts/controls { Controls }
import ../parts/lesson { Answer, Marks }
import ../parts/ring { Ring }
import ../parts/round_text { Heading, PlantName, Verdict }
import ../parts/sheet { Sheet }
import ../rules/shaping { Shaping }
import ../rules/sprig { Sprig }
import ../session
import ../wording

pub view ShapingRound(round: Shaping) {
  live corrected = round.description.corrected(round.sprig)
  live drawn = if session.stage == :shown { @corrected } else { round.sprig }
  live dashed: Sprig? = if session.stage == :checked { @corrected } else { none }

  <div class="bench">
    <Heading kind="Shape a sprig to fit" question={wording.sentence(round.description)}>
      <p class="muted">"From a description of " <PlantName plant={round.plant}/></p>
    </Heading>
    <Sheet sprig={@drawn} dashed={@dashed}>
      if session.stage == :open {
        <Ring sprig={round.sprig} on.change={session.reshape(value)}/>
      }
    </Sheet>
    <div class="panel">
      match session.stage {
        :open => {
          <Controls sprig={round.sprig} on.change={session.reshape(value)}/>
          <p class="hint">
            if session.round_number == 1 {
              "Shape the leaf that the word brings to mind, even if it's a guess. That's how the page learns what you think it means. "
            }
            "Change a described feature before you check. If it already looks right, move its slider away and back. Anything that's left out is up to you."
          </p>
        }
        :checked => {
          <Verdict>
            if round.description.accepts(round.sprig) {
              "That fits the description."
            } else {
              "That doesn't fit the description."
            }
          </Verdict>
          <Marks marked={round.description} sprig={round.sprig} maker={:her}/>
        }
        :shown => {
          <Verdict>"Here's a sprig that fits."</Verdict>
          <Answer terms={round.description.terms()} sprig={@corrected}/>
        }
      }
      <Actions is_ready={round.is_ready()}/>
    </div>
  </div>
}
