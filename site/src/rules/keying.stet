// A key round: the page draws a specimen of one plant, and the learner takes it through the key.
import random { Rng }

import ./borders { margin }
import ./glossary { Term, term_of }
import ./key {
  Lead, Place, Side, only_the_way_has_its_word, the_way_goes_on, the_way_is_the_only_one, way_to,
}
import ./plants { Plant }
import ./specimen { Specimen, forgives_a_misjudgment, is_usual_setting }
import ./sprig { Dial, Feature, Sprig }

pub type Keying {
  pub readonly plant: Plant,
  pub readonly specimen: Specimen,
  pub readonly taken: List<Lead>,
}
  // The sprig that's drawn has each of its plant's words.
  claim every feature: Feature {
    term_of(@specimen.sprig, feature) == @plant.term_for(feature)
  }
  // It's never drawn hard.
  claim every dial: Dial {
    is_usual_setting(@plant.term_for(dial.feature), dial, @specimen.sprig.at(dial))
  }
  // She begins at couplet 1, and each lead is from the couplet that the last one sent her to.
  claim every at in 0..@taken.size { place_after(@taken[..at]) == :couplet(@taken[at].couplet) }

fn place_after(leads: [Lead]) -> Place { leads.last()?.goes_to() else :couplet(1) }

pub fn Keying.new(plant: Plant, edit rng: Rng) -> Keying {
  claim result.plant == plant and result.taken.is_empty()

  Keying { plant, specimen: Specimen.pick(plant, edit rng), taken: [] }
}

pub fn Keying.place(self) -> Place { place_after(@taken) }

// A wrong lead goes on like any other. Once she has reached a plant, there are none left to take.
pub fn Keying.follow(edit self, side: Side) {
  claim @taken == match old @place() {
    :couplet(couplet) => old @taken + [Lead { couplet, side }]
    :plant(_) => old @taken
  }

  claim @plant == old @plant and @specimen == old @specimen

  if @place() is :couplet(couplet) { @taken.push(Lead { couplet, side }) }
}

// A round holds nothing but these three, so the lead that's undone leaves no trace.
pub fn Keying.go_back(edit self) {
  claim @taken == (old @taken)[..max((old @taken).size - 1, 0)]
  claim @plant == old @plant and @specimen == old @specimen

  _ = @taken.pop()
}

pub fn Keying.is_ready(self) -> Bool { @place() is :plant(_) }

pub fn Keying.is_right(self) -> Bool { @place() == :plant(@plant) }

// After this lead, it may be that neither choice fitted, so nothing later can be held against her.
pub fn Keying.first_wrong_lead(self) -> Lead? {
  // It's the first of her leads that's off the right way, and the other lead there did fit.
  claim result == @taken.first_where(lead => not way_to(@plant).has(lead))
  claim if result is some(lead) {
    not lead.fits(@specimen.sprig) and lead.other().fits(@specimen.sprig)
  }

  // So a wrong plant always has a lead to mark, and the right one never has.
  claim if @is_ready() { (result is none) == @is_right() }

  spec fitted = @taken.find_where(lead => not lead.fits(@specimen.sprig)) else @taken.size
  proof keeps_to_the_way(self, @specimen.sprig, fitted)
  proof if fitted < @taken.size {
    one_lead_fits(self, @specimen.sprig, way_to(@plant)[fitted])
    if way_to(@plant).has(@taken[fitted]) { one_lead_fits(self, @specimen.sprig, @taken[fitted]) }
    if @is_right() {
      the_way_is_the_only_one(@plant, @taken[@taken.size - 1], @taken[0])
      came_by_the_way(self, @taken.size - 1)
    }
  }

  @taken.first_where(lead => not lead.fits(@specimen.sprig))
}

// If her first wrong lead has several words, there's no telling which of them she meant.
pub fn Keying.misused_word(self) -> Term? {
  claim every term: Term { (result == term) == (@first_wrong_lead()?.words() == [term]) }
  claim if result is some(word) { not word.covers(@specimen.sprig) }

  [word] = (try @first_wrong_lead()).words() else return none
  word
}

// Whether she could take the round's sprig for this one, by misjudging it within the margins.
spec fn could_see(round: Keying, seen: Sprig) -> Bool {
  every dial: Dial {
    (seen.at(dial) - round.specimen.sprig.at(dial)).abs() <= margin(dial)
  }
}

// At each couplet on the right way, exactly one lead fits, even if she misjudges the sprig.
pub proof fn one_lead_fits(round: Keying, seen: Sprig, lead: Lead) {
  require could_see(round, seen) and way_to(round.plant).has(lead)
  claim lead.fits(seen) and not lead.other().fits(seen)

  only_the_way_has_its_word(round.plant, lead)
  forgives_a_misjudgment(round.specimen, seen, lead.feature())
  forgives_a_misjudgment(round.specimen, seen, lead.other().feature())
}

// While she takes those leads she's on the right way, and she reaches no plant but the one that was
// drawn.
pub proof fn fitting_leads_end_at_the_plant(round: Keying, seen: Sprig) {
  require could_see(round, seen) and every lead in round.taken { lead.fits(seen) }
  claim round.is_ready() == (round.taken.size == way_to(round.plant).size)
  claim if round.is_ready() { round.is_right() and round.taken == way_to(round.plant) }

  keeps_to_the_way(round, seen, round.taken.size)
}

// If her first leads all fit, they're the start of the right way, and leave her at its next step.
proof fn keeps_to_the_way(round: Keying, seen: Sprig, count: Size) {
  spec way = way_to(round.plant)

  require could_see(round, seen) and count <= round.taken.size
  require every at in 0..count { round.taken[at].fits(seen) }

  claim count <= way.size and every at in 0..count { round.taken[at] == way[at] }
  claim place_after(round.taken[..count])
    == if count < way.size { Place.couplet(way[count].couplet) } else { Place.plant(round.plant) }

  if count > 0 {
    keeps_to_the_way(round, seen, count - 1)
    one_lead_fits(round, seen, way[count - 1])
    the_way_goes_on(round.plant, count - 1)
  }
}

// If one of her leads is on the right way, so is each before it.
proof fn came_by_the_way(round: Keying, last: Size) {
  require last < round.taken.size and way_to(round.plant).has(round.taken[last])
  claim every at in 0..=last { way_to(round.plant).has(round.taken[at]) }

  if last > 0 {
    the_way_is_the_only_one(round.plant, round.taken[last - 1], round.taken[last])
    came_by_the_way(round, last - 1)
  }
}
