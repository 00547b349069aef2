// The state of the drill: the learner's notebook, and the round that's on the bench.
import random { Rng }
import storage

import ./rules/between { Between }
import ./rules/glossary { Term }
import ./rules/key { Side }
import ./rules/naming { Naming }
import ./rules/notebook { Notebook }
import ./rules/round { Round }
import ./rules/sprig { Sprig }
import ./rules/tutor

// A round is `shown` if the learner asked for the answer instead of giving one.
pub type Stage = open | checked | shown

live saved = storage.slot("notebook", Notebook {})
pub live notebook = @saved.value

pub var round_number = @notebook.rounds_done + 1
pub var round = deal()
pub var stage = Stage.open

fn fresh_rng() -> Rng { random.new(Random.below(1_000_000_000)) }

fn deal() -> Round {
  var rng = fresh_rng()
  tutor.next_round(@notebook, edit rng)
}

pub fn reshape(sprig: Sprig) {
  if @stage != :open { return }
  if edit @round is :shaping(shaping) { shaping.reshape(sprig) }
}

pub fn choose(term: Term) {
  if @stage != :open { return }
  if edit @round is :naming(naming) { naming.choose(term) }
}

// The lead that she pressed goes away, so the focus moves to whatever takes its place.
pub fn follow(side: Side) {
  if @stage != :open { return }
  if edit @round is :keying(keying) { keying.follow(side) }
  Window.focus("couplet")
}

pub fn go_back() {
  if @stage != :open { return }
  if edit @round is :keying(keying) { keying.go_back() }
  Window.focus("couplet")
}

pub fn check() {
  if @stage != :open or not @round.is_ready() { return }
  answered = @round
  finish(:checked)
  @saved.change(it => {
    answered.write_up(edit it)
    it.rounds_done += 1
  })
}

pub fn show_answer() {
  if @stage != :open { return }
  finish(:shown)
  @saved.change(it => it.rounds_done += 1)
}

// On a phone the page may have been scrolled past the place where the answer appears.
fn finish(ending: Stage) {
  @stage = ending
  Window.scroll_into_view("question")
}

pub fn next_round() { begin(deal()) }

pub fn try_between(between: Between) { begin(:naming(Naming.of_between(between))) }

pub fn key_out_a_sprig() {
  var rng = fresh_rng()
  begin(:keying(tutor.key_round(@notebook, edit rng)))
}

pub fn start_afresh() {
  @saved.set(Notebook {})
  next_round()
}

fn begin(take fresh: Round) {
  @round = fresh
  @round_number = @notebook.rounds_done + 1
  @stage = :open
  Window.focus("question")
}
