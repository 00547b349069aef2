// The bench for a naming round.
import ../parts/actions { Actions }
import ../parts/lesson { Comparison, Lesson }
import ../parts/sheet { Sheet }
import ../rules/description { Description }
import ../rules/glossary { Term, term_of, terms_for }
import ../rules/naming { Naming }
import ../rules/sprig { Feature, Sprig }
import ../session

pub view NamingRound(round: Naming) {
  live sprig = round.specimen.sprig

  <div class="bench">
    <header>
      <p class="eyebrow">"Round {session.round_number} · Name what's drawn"</p>
      <h2 id="question" tabindex="-1">"How would a key describe this sprig?"</h2>
      if session.stage != :open {
        <p class="muted">
          "Drawn after {round.plant.common_name}, " <i>{round.plant.latin_name}</i>
        </p>
      }
    </header>
    <Sheet sprig={@sprig}/>
    <div class="panel">
      match session.stage {
        :open => for feature in round.features {
          <Choices feature={feature} chosen={round.answer.term_for(feature)}/>
        }
        :checked => <Marks answer={round.answer} sprig={@sprig}/>
        :shown => <Answer features={round.features} sprig={@sprig}/>
      }
      <Actions is_ready={round.is_ready()}/>
    </div>
  </div>
}

// The terms are in alphabetical order, since the glossary's own order would be a clue.
view Choices(feature: Feature, chosen: Term?) {
  <fieldset class="choices">
    <legend>{feature.label}</legend>
    for term in terms_for(feature).sorted_by(it => Text(it.name)) {
      <label>
        <input
          type="radio"
          name="choice-{feature.name}"
          checked={chosen == term}
          on.change={session.choose(term)}
        />
        {term.name}
      </label>
    }
  </fieldset>
}

view Marks(answer: Description, sprig: Sprig) {
  <p class="verdict" role="status">
    if answer.accepts(sprig) {
      "That's what the glossary calls it."
    } else {
      "The glossary disagrees."
    }
  </p>
  <ul class="lessons">
    for mark in answer.marks(sprig) {
      <Lesson
        term={term_of(sprig, mark.term.feature)}
        tone={if mark.is_right { :right } else { :wrong }}
      >
        if not mark.is_right {
          <p class="remark">
            "You said " <i>{mark.term.name}</i> ", which means {mark.term.meaning}."
          </p>
        }
        <Comparison term={mark.term} sprig={sprig} whose="this one"/>
      </Lesson>
    }
  </ul>
}

view Answer(features: [Feature], sprig: Sprig) {
  <p class="verdict" role="status">"Here's what the glossary calls it."</p>
  <ul class="lessons">
    for feature in features {
      term = term_of(sprig, feature)
      <Lesson term={term} tone={:plain}>
        <Comparison term={term} sprig={sprig} whose="this one"/>
      </Lesson>
    }
  </ul>
}
