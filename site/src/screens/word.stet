// One term: what the learner takes it to mean, beside what the glossary does.
import ../parts/pictures { FeaturePicture }
import ../parts/term_map { TermMap }
import ../rules/between { between_for }
import ../rules/borders { example }
import ../rules/glossary { Term }
import ../rules/meaning { finding }
import ../rules/notebook { Notebook }
import ../session
import ../wording

pub view Word(notebook: Notebook, term: Term, on.practise) {
  <article id="word">
    <header>
      <div>
        <h2><dfn>{term.name}</dfn> <small>{term.meaning}</small></h2>
        <p class="finding">{wording.finding_in_full(term, finding(notebook, term))}</p>
      </div>
      if between_for(notebook, term) is some(between) {
        <button
          class="primary"
          on.click={
            session.try_between(between)
            on.practise()
          }
        >
          "Try one in between"
        </button>
      }
    </header>
    <TermMap notebook={notebook} term={term}/>
    <div class="evidence">
      <figure class="reference">
        <FeaturePicture sprig={example(term)} feature={term.feature}/>
        <figcaption>"the glossary's"</figcaption>
      </figure>
      for i, usage in notebook.usages_of(term) key i {
        <figure class="usage" class.wrong-use={not usage.fits()}>
          <FeaturePicture sprig={usage.sprig} feature={term.feature}/>
          <figcaption>
            if usage.fits() { "yours: fits" } else { "yours: {usage.truth().name}" }
          </figcaption>
        </figure>
      }
    </div>
  </article>
}
