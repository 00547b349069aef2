// The key to the twenty plants.
import ./glossary { Term, term_of }
import ./plants { Plant }
import ./sprig { Feature, Sprig }

pub const last_couplet = 19

pub type Couplet = Int where 1 <= it <= last_couplet
pub type Side = first | second

// Where a lead goes.
pub type Place = couplet(Couplet) | plant(Plant)

pub data Lead { couplet: Couplet, side: Side }

// Where the plants allow it, words that are easily swapped face each other, so that a swap shows.
table printed(couplet: Couplet, side: Side) -> (List<Term>, Place) {
  1  | :first  => ([:alternate], :couplet(2))
  1  | :second => ([:opposite, :whorled], :couplet(13))
  2  | :first  => ([:entire], :couplet(3))
  2  | :second => ([:dentate, :serrate, :lobed], :couplet(8))
  3  | :first  => ([:lanceolate, :oblanceolate], :couplet(4))
  3  | :second => ([:ovate, :obovate, :orbicular], :couplet(6))
  4  | :first  => ([:lanceolate], :couplet(5))
  4  | :second => ([:oblanceolate], :plant(:hopbush))
  5  | :first  => ([:acuminate], :plant(:jarrah))
  5  | :second => ([:acute], :plant(:peppermint))
  6  | :first  => ([:ovate, :obovate], :couplet(7))
  6  | :second => ([:orbicular], :plant(:moort))
  7  | :first  => ([:ovate], :plant(:marri))
  7  | :second => ([:obovate], :plant(:templetonia))
  8  | :first  => ([:dentate, :serrate], :couplet(9))
  8  | :second => ([:lobed], :couplet(12))
  9  | :first  => ([:dentate], :couplet(10))
  9  | :second => ([:serrate], :couplet(11))
  10 | :first  => ([:obovate], :plant(:parrot_bush))
  10 | :second => ([:orbicular], :plant(:fan_flower))
  11 | :first  => ([:acute], :plant(:myoporum))
  11 | :second => ([:truncate], :plant(:cut_leaf))
  12 | :first  => ([:oblanceolate], :plant(:bull_banksia))
  12 | :second => ([:ovate], :plant(:karri_oak))
  13 | :first  => ([:opposite], :couplet(14))
  13 | :second => ([:whorled], :couplet(18))
  14 | :first  => ([:entire], :couplet(15))
  14 | :second => ([:crenate, :dentate, :serrate], :couplet(16))
  15 | :first  => ([:linear], :plant(:myrtle))
  15 | :second => ([:elliptic], :plant(:rice_flower))
  16 | :first  => ([:crenate], :plant(:storksbill))
  16 | :second => ([:dentate, :serrate], :couplet(17))
  17 | :first  => ([:elliptic], :plant(:woody_pear))
  17 | :second => ([:ovate], :plant(:bitterbush))
  18 | :first  => ([:obtuse], :couplet(19))
  18 | :second => ([:emarginate], :plant(:poison))
  19 | :first  => ([:linear], :plant(:westringia))
  19 | :second => ([:oblanceolate], :plant(:chittick))
}

pub fn leads_of(couplet: Couplet) -> List<Lead> { Side.all.map(side => Lead { couplet, side }) }

pub fn Lead.words(self) -> List<Term> { printed(@couplet, @side).0 }

pub fn Lead.goes_to(self) -> Place { printed(@couplet, @side).1 }

pub fn Lead.feature(self) -> Feature { @words()[0].feature }

pub fn Lead.fits(self, sprig: Sprig) -> Bool {
  claim result == @words().has(term_of(sprig, @feature()))

  @words().any(word => word.covers(sprig))
}

// The other lead of its couplet.
pub spec fn Lead.other(self) -> Lead {
  Lead { couplet: @couplet, side: if @side == :first { :second } else { :first } }
}

fn Lead.describes(self, plant: Plant) -> Bool { @words().any(word => plant.shows(word)) }

// The right way to a plant. These are worked out at build time, so the claims can go through them.
pub fn way_to(plant: Plant) -> List<Lead> { ways[Int(plant)] }

const ways = Plant.all.map(plant => walk_to(plant))

fn walk_to(plant: Plant) -> List<Lead> {
  var way = List<Lead>(), place = Place.couplet(1)
  while place is :couplet(couplet) {
    lead = leads_of(couplet).first_where(it => it.describes(plant)) else panic("the key has a gap")
    way.push(lead)
    place = lead.goes_to()
  }

  way
}

pub const couplets = List.filled_by(last_couplet, at => Couplet(at + 1))
const all_leads = couplets.flat_map(couplet => leads_of(couplet))

// A couplet's leads are about one feature, and share no word.
claim every one in all_leads {
  every other in leads_of(one.couplet) {
    every word in one.words() {
      word.feature == other.feature() and (one == other or not other.words().has(word))
    }
  }
}

// A lead goes on to a later couplet, and lists only words of plants that it leads to.
claim every lead in all_leads {
  if lead.goes_to() is :couplet(next) { next > lead.couplet }
}

claim every lead in all_leads {
  every word in lead.words() {
    any plant: Plant { way_to(plant).has(lead) and plant.shows(word) }
  }
}

// Each plant ends exactly one lead, and its way gets there in six couplets at most.
claim every plant: Plant {
  all_leads.count(lead => lead.goes_to() == :plant(plant)) == 1
    and way_to(plant).last()?.goes_to() == :plant(plant)
    and way_to(plant).size <= 6
}

// Every word can be got wrong on its own, and so can reach the notebook.
claim every term: Term {
  any lead in all_leads { lead.words() == [term] }
}

// Of each couplet on a plant's way, just the lead that's on the way has the plant's word.
pub proof fn only_the_way_has_its_word(plant: Plant, lead: Lead) {
  require way_to(plant).has(lead)
  claim lead.words().has(plant.term_for(lead.feature()))
  claim not lead.other().words().has(plant.term_for(lead.other().feature()))
}

// A plant's way begins at couplet 1 and goes where its leads say, until it ends at the plant.
pub proof fn the_way_goes_on(plant: Plant, at: Size) {
  spec way = way_to(plant)

  require at < way.size

  claim way[0].couplet == 1
  claim way[at].goes_to()
    == if at + 1 < way.size { Place.couplet(way[at + 1].couplet) } else { Place.plant(plant) }
}

// There's no coming back to a plant's way once it's been left.
pub proof fn the_way_is_the_only_one(plant: Plant, lead: Lead, next: Lead) {
  claim if lead.goes_to() == :plant(plant) { way_to(plant).has(lead) }
  claim if lead.goes_to() == :couplet(next.couplet) and way_to(plant).has(next) {
    way_to(plant).has(lead)
  }
}

test "Jarrah and Peppermint part at a couplet about tips" {
  (jarrah, peppermint) = (way_to(:jarrah), way_to(:peppermint))
  expect jarrah.map(it => it.words())
    == [[:alternate], [:entire], [:lanceolate, :oblanceolate], [:lanceolate], [:acuminate]]
  expect peppermint[..4] == jarrah[..4] and peppermint[4].words() == [:acute]
}
