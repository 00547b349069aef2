// The buttons under a round.
import ../session
import ./double_click

// "Check" and "Next" take each other's place, so the second click of a double click is ignored.
// Otherwise it would skip the answer. double_click.stet also has the sliders' and the ring's guard.
pub view Actions(is_ready: Bool) {
  <div class="row actions">
    if session.stage == :open {
      <button class="primary" disabled={not is_ready} on.click={session.check()}>"Check"</button>
      <button class="ghost" on.click={if double_click.is_single(event) { session.show_answer() }}>
        "I don't know"
      </button>
    } else {
      <button
        class="primary"
        autofocus
        aria-describedby="verdict"
        on.click={if double_click.is_single(event) { session.next_round() }}
      >
        "Next sprig"
      </button>
    }
  </div>
}
