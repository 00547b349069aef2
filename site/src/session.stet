// The state of the drill: the round that's on the bench, and how far the learner has got with it.
import random

import ./rules/glossary { Term }
import ./rules/round { Round }
import ./rules/sprig { Sprig }
import ./rules/tutor

// A round is `shown` if the learner asked for the answer instead of giving one.
pub type Stage = open | checked | shown

pub var round_number = 1
pub var round = deal(0)
pub var stage = Stage.open

fn deal(rounds_done: Int) -> Round {
  var rng = random.new(Random.below(1_000_000_000))
  tutor.next_round(rounds_done, edit rng)
}

pub fn reshape(sprig: Sprig) {
  if @stage != :open { return }
  if edit @round is :shaping(shaping) { shaping.sprig = sprig }
}

pub fn choose(term: Term) {
  if @stage != :open { return }
  if edit @round is :naming(naming) { naming.choose(term) }
}

pub fn check() {
  if @stage == :open and @round.is_ready() { @stage = :checked }
}

pub fn show_answer() {
  if @stage == :open { @stage = :shown }
}

pub fn next_round() {
  @round = deal(@round_number)
  @round_number += 1
  @stage = :open
  Window.focus("question")
}
