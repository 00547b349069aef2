// A key round: the page draws a specimen of one plant, and the learner takes it through the key.
import random { Rng }

import ./glossary { Term, term_of }
import ./key { Lead, Place, Side, way_to }
import ./plants { Plant }
import ./specimen { Specimen }
import ./sprig { Feature }

pub type Keying {
  pub readonly plant: Plant,
  pub readonly specimen: Specimen,
  pub readonly taken: List<Lead>,
}
  // The sprig that's drawn has each of its plant's words.
  claim every feature: Feature {
    term_of(@specimen.sprig, feature) == @plant.term_for(feature)
  }
  // She begins at couplet 1, and each lead is from the couplet that the last one sent her to.
  claim every at in 0..@taken.size { place_after(@taken[..at]) == :couplet(@taken[at].couplet) }

fn place_after(leads: [Lead]) -> Place { leads.last()?.goes_to() else :couplet(1) }

pub fn Keying.new(plant: Plant, edit rng: Rng) -> Keying {
  claim result.plant == plant and result.taken.is_empty()

  Keying { plant, specimen: Specimen.pick(plant, edit rng), taken: [] }
}

pub fn Keying.place(self) -> Place { place_after(@taken) }

// A wrong lead goes on like any other. Once she has reached a plant, there are none left to take.
pub fn Keying.follow(edit self, side: Side) {
  claim @taken == match old @place() {
    :couplet(couplet) => old @taken + [Lead { couplet, side }]
    :plant(_) => old @taken
  }

  claim @plant == old @plant and @specimen == old @specimen

  if @place() is :couplet(couplet) { @taken.push(Lead { couplet, side }) }
}

// A round holds nothing but these three, so the lead that's undone leaves no trace.
pub fn Keying.go_back(edit self) {
  claim @taken == (old @taken)[..max((old @taken).size - 1, 0)]
  claim @plant == old @plant and @specimen == old @specimen

  _ = @taken.pop()
}

pub fn Keying.is_ready(self) -> Bool { @place() is :plant(_) }

pub fn Keying.is_right(self) -> Bool { @place() == :plant(@plant) }

// After this lead, it may be that neither choice fitted, so nothing later can be held against her.
pub fn Keying.first_wrong_lead(self) -> Lead? {
  @taken.first_where(lead => not lead.fits(@specimen.sprig))
}

// If her first wrong lead has several words, there's no telling which of them she meant.
pub fn Keying.misused_word(self) -> Term? {
  [word] = (try @first_wrong_lead()).words() else return none
  word
}
