// The cards that explain each word once a round is over.
import icons { Icon }

import ../rules/borders { example }
import ../rules/description { Description }
import ../rules/glossary { Term, stated, term_of }
import ../rules/meaning { finding }
import ../rules/span { Span }
import ../rules/sprig { Dial, Feature, Sprig }
import ../session
import ../wording
import ./pictures { FeaturePicture }

// Who made the sprig: she did, in a shaping round, or the page did.
pub table Maker | gauge_label: Str {
  her           | "yours"
  page          | "this one"
}

// After Check, each word that's marked has a card.
pub view Marks(marked: Description, sprig: Sprig, maker: Maker) {
  <ul class="lessons">
    for mark in marked.marks(sprig) {
      feature = mark.term.feature
      <Lesson term={mark.term} tone={if mark.is_right { :right } else { :wrong }}>
        if not mark.is_right {
          match maker {
            :her => <p class="remark">
              "What you drew is " <i>{term_of(sprig, feature).name}</i> "."
            </p>
            :page => <RightName sprig={sprig} feature={feature}/>
          }
        }
        <Comparison term={mark.term} sprig={sprig} maker={maker}/>
      </Lesson>
    }
  </ul>
}

// After "I don't know", each of the right words has a card.
pub view Answer(terms: [Term], sprig: Sprig) {
  <ul class="lessons">
    for term in terms {
      <Lesson term={term} tone={:plain}>
        <Comparison term={term} sprig={sprig} maker={:page}/>
      </Lesson>
    }
  </ul>
}

type Tone = right | wrong | plain

// A term and its meaning, with whatever else there is to say about it. If a mistake is part of a
// pattern, the card says so.
view Lesson(term: Term, tone: Tone, children: view()) {
  live found = finding(session.notebook, term)

  <li class="lesson {tone.name}">
    <h3>
      match tone {
        :right => <span class="tick" role="img" aria-label="Right"><Icon name={icons.check}/></span>
        :wrong => <span class="tick" role="img" aria-label="Wrong"><Icon name={icons.x}/></span>
        :plain => {}
      }
      <dfn>{term.name}</dfn>
      <small>{term.meaning}</small>
    </h3>
    children()
    if tone == :wrong and @found is :swapped(_) | :stretched(_) {
      <p class="pattern">{wording.finding_in_full(term, @found)}</p>
    }
  </li>
}

// The word that she should have used.
pub view RightName(sprig: Sprig, feature: Feature) {
  truth = term_of(sprig, feature)

  <p class="remark">"This sprig is " <i>{truth.name}</i> " ({truth.meaning})."</p>
}

// Where a sprig stands against a term's ranges, beside the glossary's picture of that term.
view Comparison(term: Term, sprig: Sprig, maker: Maker) {
  <div class="comparison">
    <div class="gauges">
      for dial in term.dials() {
        <Gauge dial={dial} band={stated(term, dial)} value={sprig.at(dial)} maker={maker}/>
      }
    </div>
    if not term.covers(sprig) {
      <figure>
        <FeaturePicture sprig={example(term)} feature={term.feature}/>
        <figcaption>{term.name}</figcaption>
      </figure>
    }
  </div>
}

view Gauge(dial: Dial, band: Span, value: Int, maker: Maker) {
  // Each setting has a cell of its own, so a band of one setting can still be seen.
  cell = 100.0 / F64(dial.range.high - dial.range.low + 1)

  <div class="gauge" class.outside={not band.has(value)}>
    <p>
      <span>{wording.range(dial, band)}</span>
      <b>"{maker.gauge_label}: {value}{wording.unit(dial)}"</b>
    </p>
    <div class="track">
      <div
        class="band"
        style.left="{F64(band.low - dial.range.low) * cell}%"
        style.width="{F64(band.high - band.low + 1) * cell}%"
      ></div>
      <div class="pin" style.left="{(F64(value - dial.range.low) + 0.5) * cell}%"></div>
    </div>
  </div>
}
