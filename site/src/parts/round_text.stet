// The text that every kind of round sets out in the same way.
import ../rules/plants { Plant }
import ../session

// The children go under the question. The session moves the focus to `#question`.
pub view Heading(kind: Str, question: Str, children: view()) {
  <header>
    <p class="eyebrow">"Round {session.round_number} · {kind}"</p>
    <h2 id="question" tabindex="-1">{question}</h2>
    children()
  </header>
}

pub view PlantName(plant: Plant) {
  "{plant.common_name}, " <i>{plant.latin_name}</i>
}

// The first thing that she's told once a round is over. It's also read out with "Next sprig".
pub view Verdict(children: view()) {
  <p id="verdict" class="verdict" role="status">children()</p>
}
