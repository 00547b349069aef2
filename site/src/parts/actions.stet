// The buttons under a round.
import ../session

// "Check" and "Next" take each other's place, so the second click of a double click is ignored.
// Otherwise it would skip the answer.
pub view Actions(is_ready: Bool) {
  <div class="row actions">
    if session.stage == :open {
      <button class="primary" disabled={not is_ready} on.click={session.check()}>"Check"</button>
      <button class="ghost" on.click={if event.click_count < 2 { session.show_answer() }}>
        "I don't know"
      </button>
    } else {
      <button
        class="primary"
        autofocus
        aria-describedby="verdict"
        on.click={if event.click_count < 2 { session.next_round() }}
      >
        "Next sprig"
      </button>
    }
  </div>
}
