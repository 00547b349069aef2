// The state of the drill: the round that's on the bench, and how far the learner has got with it.
import random

import ./rules/shaping { Shaping }
import ./rules/sprig { Sprig }
import ./rules/tutor

// A round is `shown` if the learner asked for the answer instead of giving one.
pub type Stage = open | checked | shown

pub var round_number = 1
pub var round = deal(0)
pub var stage = Stage.open

fn deal(rounds_done: Int) -> Shaping {
  var rng = random.new(Random.below(1_000_000_000))
  tutor.next_round(rounds_done, edit rng)
}

pub fn reshape(sprig: Sprig) {
  if @stage == :open { @round.sprig = sprig }
}

pub fn check() {
  if @stage == :open and @round.is_ready() { @stage = :checked }
}

pub fn show_answer() {
  if @stage == :open { @stage = :shown }
}

pub fn next_round() {
  @round = deal(@round_number)
  @round_number += 1
  @stage = :open
  Window.focus("question")
}
