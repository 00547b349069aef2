// The bench for a shaping round.
import ../parts/actions { Actions }
import ../parts/controls { Controls }
import ../parts/lesson { Comparison, Lesson }
import ../parts/ring { Ring }
import ../parts/sheet { Sheet }
import ../rules/description { Description }
import ../rules/glossary { term_of }
import ../rules/shaping { Shaping }
import ../rules/sprig { Sprig }
import ../session
import ../wording

pub view ShapingRound(round: Shaping) {
  live corrected = round.description.corrected(round.sprig)
  live drawn = if session.stage == :shown { @corrected } else { round.sprig }
  live dashed: Sprig? = if session.stage == :checked { @corrected } else { none }

  <div class="bench">
    <header>
      <p class="eyebrow">"Round {session.round_number} · Shape a sprig to fit"</p>
      <h2 id="question" tabindex="-1">{wording.sentence(round.description)}</h2>
      <p class="muted">
        "From a description of {round.plant.common_name}, " <i>{round.plant.latin_name}</i>
      </p>
    </header>
    <Sheet sprig={@drawn} dashed={@dashed}>
      if session.stage == :open {
        <Ring sprig={round.sprig} on.change={session.reshape(value)}/>
      }
    </Sheet>
    <div class="panel">
      match session.stage {
        :open => {
          <Controls sprig={round.sprig} on.change={session.reshape(value)}/>
          <p class="hint">
            if session.round_number == 1 {
              "Shape the leaf that the word brings to mind, even if it's a guess. That's how the page learns what you think it means. "
            }
            "Change a described feature before you check. If it already looks right, move its slider away and back. Anything that's left out is up to you."
          </p>
        }
        :checked => <Marks description={round.description} sprig={round.sprig}/>
        :shown => <Answer description={round.description} sprig={@corrected}/>
      }
      <Actions is_ready={round.is_ready()}/>
    </div>
  </div>
}

view Marks(description: Description, sprig: Sprig) {
  <p id="verdict" class="verdict" role="status">
    if description.accepts(sprig) {
      "That fits the description."
    } else {
      "That doesn't fit the description."
    }
  </p>
  <ul class="lessons">
    for mark in description.marks(sprig) {
      <Lesson term={mark.term} tone={if mark.is_right { :right } else { :wrong }}>
        if not mark.is_right {
          <p class="remark">
            "What you drew is " <i>{term_of(sprig, mark.term.feature).name}</i> "."
          </p>
        }
        <Comparison term={mark.term} sprig={sprig} whose="yours"/>
      </Lesson>
    }
  </ul>
}

view Answer(description: Description, sprig: Sprig) {
  <p id="verdict" class="verdict" role="status">"Here's a sprig that fits."</p>
  <ul class="lessons">
    for term in description.terms() {
      <Lesson term={term} tone={:plain}>
        <Comparison term={term} sprig={sprig} whose="this one"/>
      </Lesson>
    }
  </ul>
}
