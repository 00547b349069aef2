// A word's picture and ranges, as the glossary gives them.
import ../rules/borders { example, extremes }
import ../rules/glossary { Term, stated }
import ../wording
import ./pictures { FeaturePicture }

pub view Entry(term: Term) {
  (least, most) = extremes(term)

  <div class="entry">
    <div class="range">
      if least != most {
        <div class="extreme"><FeaturePicture sprig={least} feature={term.feature}/></div>
      }
      <div class="typical"><FeaturePicture sprig={example(term)} feature={term.feature}/></div>
      if least != most {
        <div class="extreme"><FeaturePicture sprig={most} feature={term.feature}/></div>
      }
    </div>
    <dfn>{term.name}</dfn>
    <p>{term.meaning}</p>
    for dial in term.dials() { <small>{wording.range(dial, stated(term, dial))}</small> }
  </div>
}
