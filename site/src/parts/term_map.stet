// A map of one feature: the glossary's territories, and over them the ground that the learner has
// given to one term.
import ../drawing/chart { Area }
import ../rules/borders { example }
import ../rules/glossary { Term, stated, terms_for }
import ../rules/meaning { extent }
import ../rules/notebook { Notebook, Usage }
import ../rules/sprig { Dial }
import ../wording
import ./pictures { FeaturePicture }

pub view TermMap(notebook: Notebook, term: Term) {
  live feature = term.feature
  live usages = notebook.usages_of(term)

  <figure class="term-map" class.rows={chart.across(@feature) is none}>
    <div class="up"><Axis dial={chart.up(@feature)}/></div>
    <div class="land" role="img" aria-label="A map of your “{term.name}” against the glossary's">
      for other in terms_for(@feature) { <Territory term={other} is_chosen={other == term}/> }
      if not @usages.is_empty() { <Patch class="hers" area={her_ground(notebook, term)}/> }
      for i, usage in @usages key i { <Dot usage={usage} place={i}/> }
    </div>
    if chart.across(@feature) is some(dial) { <div class="across"><Axis dial={dial}/></div> }
    <figcaption>
      <span class="glossary-key">"the glossary's meaning"</span>
      <span class="her-key">"yours, from your latest answers"</span>
    </figcaption>
  </figure>
}

// On a map of rows, her answers are spread along the right half, from the oldest to the newest.
const first_in_row = 55.0
const step_in_row = 9.0

fn her_ground(notebook: Notebook, term: Term) -> Area {
  ground = chart.area(term.feature, dial => extent(notebook, term, dial) else dial.range)
  if chart.across(term.feature) is not none { return ground }
  Area {
    ..ground,
    left: first_in_row - 1.0,
    width: 2.0 + step_in_row * F64(notebook.usages_of(term).size - 1),
  }
}

view Axis(dial: Dial) {
  words = wording.control(dial)

  <span>{words.low}</span>
  <b>{words.label}</b>
  <span>{words.high}</span>
}

view Territory(term: Term, is_chosen: Bool) {
  <Patch
    class="territory"
    class.chosen={is_chosen}
    area={chart.area(term.feature, dial => stated(term, dial))}
  >
    <div class="emblem"><FeaturePicture sprig={example(term)} feature={term.feature}/></div>
    <i>{term.name}</i>
  </Patch>
}

view Patch(area: Area, children: view() = view() {}, ...div) {
  <div
    ...
    style.left="{area.left}%"
    style.bottom="{area.bottom}%"
    style.width="{area.width}%"
    style.height="{area.height}%"
  >
    children()
  </div>
}

view Dot(usage: Usage, place: Int) {
  (x, y) = chart.spot(usage.term.feature, usage.sprig)
  left = if chart.across(usage.term.feature) is none {
    first_in_row + step_in_row * F64(place)
  } else {
    x
  }

  <div
    class="dot"
    class.wrong-use={not usage.fits()}
    style.left="{left}%"
    style.bottom="{y}%"
  ></div>
}
