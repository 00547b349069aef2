// The cards that explain each word once a round is over.
import icons { Icon }

import ../rules/borders { example }
import ../rules/glossary { Term, stated, term_of }
import ../rules/meaning { finding }
import ../rules/span { Span }
import ../rules/sprig { Dial, Feature, Sprig }
import ../session
import ../wording
import ./pictures { FeaturePicture }

pub type Tone = right | wrong | plain

// A term and its meaning, with whatever else there is to say about it. If a mistake is part of a
// pattern, the card says so.
pub view Lesson(term: Term, tone: Tone, children: view()) {
  live found = finding(session.notebook, term)

  <li class="lesson {tone.name}">
    <h3>
      match tone {
        :right => <span class="tick" role="img" aria-label="Right"><Icon name={icons.check}/></span>
        :wrong => <span class="tick" role="img" aria-label="Wrong"><Icon name={icons.x}/></span>
        :plain => {}
      }
      <dfn>{term.name}</dfn>
      <small>{term.meaning}</small>
    </h3>
    children()
    if tone == :wrong and @found is :swapped(_) | :stretched(_) {
      <p class="pattern">{wording.finding_in_full(term, @found)}</p>
    }
  </li>
}

// The word that she should have used.
pub view RightName(sprig: Sprig, feature: Feature) {
  truth = term_of(sprig, feature)

  <p class="remark">"This sprig is " <i>{truth.name}</i> " ({truth.meaning})."</p>
}

// Where a sprig stands against a term's ranges, beside the glossary's picture of that term.
pub view Comparison(term: Term, sprig: Sprig, whose: Str) {
  <div class="comparison">
    <div class="gauges">
      for dial in term.dials() {
        <Gauge dial={dial} band={stated(term, dial)} value={sprig.at(dial)} whose={whose}/>
      }
    </div>
    if not term.covers(sprig) {
      <figure>
        <FeaturePicture sprig={example(term)} feature={term.feature}/>
        <figcaption>{term.name}</figcaption>
      </figure>
    }
  </div>
}

view Gauge(dial: Dial, band: Span, value: Int, whose: Str) {
  // Each setting has a cell of its own, so a band of one setting can still be seen.
  cell = 100.0 / F64(dial.range.high - dial.range.low + 1)

  <div class="gauge" class.outside={not band.has(value)}>
    <p>
      <span>{wording.range(dial, band)}</span>
      <b>"{whose}: {value}{wording.unit(dial)}"</b>
    </p>
    <div class="track">
      <div
        class="band"
        style.left="{F64(band.low - dial.range.low) * cell}%"
        style.width="{F64(band.high - band.low + 1) * cell}%"
      ></div>
      <div class="pin" style.left="{(F64(value - dial.range.low) + 0.5) * cell}%"></div>
    </div>
  </div>
}
