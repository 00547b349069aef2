// What the page has gathered about the learner's idea of each term.
import widgets/dialog

import ../rules/glossary { Term, terms_for }
import ../rules/meaning { finding, most_in_need }
import ../rules/notebook { Notebook }
import ../rules/sprig { Feature }
import ../session
import ../wording
import ./word { Word }

pub view Meanings(notebook: Notebook, on.practise) {
  var chosen: Term? = none
  live term = @chosen else most_in_need(notebook)
  live agreed_count = Term.all.count(it => finding(notebook, it) == :agrees_so_far)

  fn choose(term: Term) {
    @chosen = term
    Window.scroll_into_view("word")
  }

  // Volunteers may share a computer, so the next one can wipe the notebook.
  fn start_afresh() {
    is_sure = await dialog.confirm(
      "Start afresh?",
      detail: "This forgets every answer that's been given in this browser, and the key's ticks.",
      accept: "Forget them",
      is_destructive: true,
    )

    if not is_sure { return }
    session.start_afresh()
    await on.practise()
  }

  <div class="meanings">
    <div class="overview">
      <h2>"Your meanings"</h2>
      <p class="tally">
        if notebook.usages.is_empty() {
          "Nothing here yet. Each answer that you give adds to a picture of what you take these words to mean."
        } else {
          "You and the glossary agree on {@agreed_count} of {Term.all.size} words so far."
        }
      </p>
      for feature in Feature.all {
        <h3 class="eyebrow">{feature.label}</h3>
        <div class="words">
          for each_term in terms_for(feature) {
            <WordButton
              notebook={notebook}
              term={each_term}
              is_chosen={each_term == @term}
              on.choose={choose(each_term)}
            />
          }
        </div>
      }
      if notebook.rounds_done > 0 {
        <button class="ghost small afresh" on.click={await start_afresh()}>"Start afresh"</button>
      }
    </div>
    <Word notebook={notebook} term={@term} on.practise={on.practise()}/>
  </div>
}

view WordButton(notebook: Notebook, term: Term, is_chosen: Bool, on.choose) {
  live found = finding(notebook, term)

  <button
    id="word-{term.name}"
    class="plain"
    class.agrees={@found == :agrees_so_far}
    class.troubled={@found is not :agrees_so_far | :untried}
    aria-pressed={is_chosen}
    on.click={on.choose()}
  >
    <i>{term.name}</i>
    <small>{wording.finding_in_brief(@found)}</small>
  </button>
}
