// The bench for a naming round.
import ../parts/actions { Actions }
import ../parts/between_pictures { BetweenPictures }
import ../parts/lesson { Answer, Marks }
import ../parts/round_text { Heading, PlantName, Verdict }
import ../parts/sheet { Sheet }
import ../rules/glossary { Term, term_of, terms_for }
import ../rules/naming { Naming, Subject }
import ../rules/sprig { Feature }
import ../session

pub view NamingRound(round: Naming) {
  live sprig = round.sprig()

  <div class="bench">
    <NamingHeading subject={round.subject} hard_words={round.hard_words}/>
    <Sheet sprig={@sprig}/>
    <div class="panel">
      match session.stage {
        :open => for feature in round.features {
          <Choices feature={feature} chosen={round.answer.term_for(feature)}/>
        }
        :checked => {
          <Verdict>
            if round.answer.accepts(@sprig) {
              "That's what the glossary calls it."
            } else {
              "The glossary disagrees."
            }
          </Verdict>
          <Marks marked={round.answer} sprig={@sprig} maker={:page}/>
        }
        :shown => {
          <Verdict>"Here's what the glossary calls it."</Verdict>
          <Answer terms={round.features.map(it => term_of(@sprig, it))} sprig={@sprig}/>
        }
      }
      if session.stage != :open and round.subject is :between(between) {
        <BetweenPictures between={between}/>
      }
      <Actions is_ready={round.is_ready()}/>
    </div>
  </div>
}

// The plant, a hard word or the term that's in doubt would be a clue, so it's only named afterward.
view NamingHeading(subject: Subject, hard_words: [Term]) {
  live kind = if subject is :between(_) { "Between two meanings" } else { "Name what's drawn" }

  <Heading kind={@kind} question="How would a key describe this sprig?">
    <p class="muted">
      match (subject, session.stage) {
        (:plant(_, _), :open) => "Choose a word for each feature that's listed."
        (:plant(plant, _), _) => <span>"Drawn after " <PlantName plant={plant}/></span>
        (:between(_), :open) => "It lies between your idea of a word and the glossary's."
        (:between(between), _) => <span>
          "It lies between your " <i>{between.wrong_use.term.name}</i> " and the glossary's."
        </span>
      }
    </p>
    if session.stage != :open and not hard_words.is_empty() {
      <p class="hard">
        "Drawn hard: " <i>{hard_words.map(word => Text(word.name)).join(", ")}</i>
        ". This sprig is nearer to a border between words than a typical one."
      </p>
    }
  </Heading>
}

// The terms are in alphabetical order, since the glossary's own order would be a clue.
view Choices(feature: Feature, chosen: Term?) {
  <fieldset class="choices">
    <legend>{feature.label}</legend>
    for term in terms_for(feature).sorted_by(it => Text(it.name)) {
      <label>
        <input
          type="radio"
          name="choice-{feature.name}"
          checked={chosen == term}
          on.change={session.choose(term)}
        />
        {term.name}
      </label>
    }
  </fieldset>
}
