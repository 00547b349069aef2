// Free play: shape any sprig, and watch the glossary's words for it change.
import ../parts/controls { Controls }
import ../parts/ring { Ring }
import ../parts/sheet { Sheet }
import ../rules/glossary { term_of }
import ../rules/sprig { Feature, Sprig }

var sprig = Sprig { width: 46, widest: 32, depth: 12, teeth: 88, tip: 62, leaves: 2 }

pub view Explore() {
  <div class="bench">
    <header>
      <p class="eyebrow">"Explore"</p>
      <h2>"Shape any sprig, and watch its names change."</h2>
    </header>
    <Sheet sprig={@sprig}><Ring sprig={@sprig} on.change={@sprig = value}/></Sheet>
    <div class="panel">
      <Controls sprig={@sprig} on.change={@sprig = value}/>
      <dl class="names" aria-live="polite">
        for feature in Feature.all {
          term = term_of(@sprig, feature)
          <div><dt>{term.name}</dt><dd>{term.meaning}</dd></div>
        }
      </dl>
    </div>
  </div>
}
