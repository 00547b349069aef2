// The glossary, with the ranges that the rounds are marked by.
import ../parts/pictures { FeaturePicture }
import ../rules/borders { example, extremes }
import ../rules/glossary { Term, stated, terms_for }
import ../rules/sprig { Feature }
import ../wording

pub view GlossaryPage() {
  <div class="glossary">
    <h2>"Glossary"</h2>
    <p class="muted">
      "Any sprig within these ranges is accepted. Each word is drawn at its most typical, between two of its extremes. "
      "Tooth shape runs from rounded (0), through pointing outward (50), to saw-like (100). "
      "Floras differ a little in where they draw the lines, so check your key's own glossary too."
    </p>
    for feature in Feature.all {
      <h3 class="eyebrow">{feature.label}</h3>
      <ul class="entries">
        for term in terms_for(feature) { <Entry term={term}/> }
      </ul>
    }
  </div>
}

view Entry(term: Term) {
  (least, most) = extremes(term)

  <li id="entry-{term.name}">
    <div class="range">
      if least != most {
        <div class="extreme"><FeaturePicture sprig={least} feature={term.feature}/></div>
      }
      <div class="typical"><FeaturePicture sprig={example(term)} feature={term.feature}/></div>
      if least != most {
        <div class="extreme"><FeaturePicture sprig={most} feature={term.feature}/></div>
      }
    </div>
    <dfn>{term.name}</dfn>
    <p>{term.meaning}</p>
    for dial in term.dials() { <small>{wording.range(dial, stated(term, dial))}</small> }
  </li>
}
