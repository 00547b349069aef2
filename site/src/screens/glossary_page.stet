// The glossary, with the ranges that the rounds are marked by.
import ../parts/entry { Entry }
import ../rules/glossary { terms_for }
import ../rules/sprig { Feature }

pub view GlossaryPage() {
  <div class="glossary">
    <h2>"Glossary"</h2>
    <p class="muted">
      "Any sprig within these ranges is accepted. Each word is drawn at its most typical, between two of its extremes. "
      "Tooth shape runs from rounded (0), through pointing outward (50), to saw-like (100). "
      "Floras differ a little in where they draw the lines, so check your key's own glossary too."
    </p>
    for feature in Feature.all {
      <h3 class="eyebrow">{feature.label}</h3>
      <ul class="entries">
        for term in terms_for(feature) { <li id="entry-{term.name}"><Entry term={term}/></li> }
      </ul>
    }
  </div>
}
