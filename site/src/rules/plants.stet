// The Western Australian plants that the descriptions are taken from. Real leaves vary, so each row
// is one common form of the plant, in this glossary's words.
import json { Json }

import ./description { Description }
import ./glossary { Term }
import ./sprig { Feature }

pub table Plant | common_name: Str | latin_name: Str | shape: Term | edge: Term | tip: Term
    | arrangement: Term {
  jarrah       | "Jarrah"                  | "Eucalyptus marginata"   | :lanceolate   | :entire  | :acuminate  | :alternate
  marri        | "Marri"                   | "Corymbia calophylla"    | :ovate        | :entire  | :acuminate  | :alternate
  peppermint   | "Peppermint"              | "Agonis flexuosa"        | :lanceolate   | :entire  | :acute      | :alternate
  moort        | "Moort"                   | "Eucalyptus platypus"    | :orbicular    | :entire  | :obtuse     | :alternate
  myrtle       | "Swan River myrtle"       | "Hypocalymma robustum"   | :linear       | :entire  | :acute      | :opposite
  westringia   | "Shore westringia"        | "Westringia dampieri"    | :linear       | :entire  | :obtuse     | :whorled
  rice_flower  | "Coastal rice flower"     | "Pimelea ferruginea"     | :elliptic     | :entire  | :obtuse     | :opposite
  templetonia  | "Cockies' tongues"        | "Templetonia retusa"     | :obovate      | :entire  | :emarginate | :alternate
  poison       | "Heart-leaf poison"       | "Gastrolobium bilobum"   | :obovate      | :entire  | :emarginate | :whorled
  chittick     | "Chittick"                | "Lambertia inermis"      | :oblanceolate | :entire  | :obtuse     | :whorled
  hopbush      | "Sticky hopbush"          | "Dodonaea viscosa"       | :oblanceolate | :entire  | :obtuse     | :alternate
  parrot_bush  | "Parrot bush"             | "Banksia sessilis"       | :obovate      | :dentate | :obtuse     | :alternate
  cut_leaf     | "Cut-leaf banksia"        | "Banksia praemorsa"      | :obovate      | :serrate | :truncate   | :alternate
  bull_banksia | "Bull banksia"            | "Banksia grandis"        | :oblanceolate | :lobed   | :truncate   | :alternate
  woody_pear   | "Woody pear"              | "Xylomelum occidentale"  | :elliptic     | :dentate | :acute      | :opposite
  fan_flower   | "Thick-leaved fan flower" | "Scaevola crassifolia"   | :orbicular    | :dentate | :obtuse     | :alternate
  bitterbush   | "Coast bitterbush"        | "Adriana quadripartita"  | :ovate        | :serrate | :acute      | :opposite
  myoporum     | "Slender myoporum"        | "Myoporum caprarioides"  | :elliptic     | :serrate | :acute      | :alternate
  storksbill   | "Native storksbill"       | "Pelargonium littorale"  | :ovate        | :crenate | :obtuse     | :opposite
  karri_oak    | "Karri oak"               | "Chorilaena quercifolia" | :ovate        | :lobed   | :obtuse     | :alternate
}

Plant is Json

pub fn Plant.term_for(self, feature: Feature) -> Term {
  claim result.feature == feature

  match feature {
    :shape => @shape
    :edge => @edge
    :tip => @tip
    :arrangement => @arrangement
  }
}

pub fn Plant.shows(self, term: Term) -> Bool { @term_for(term.feature) == term }

// No term goes unpractised for want of a plant.
claim every term: Term {
  any plant: Plant { plant.shows(term) }
}

pub fn Plant.description(self, features: [Feature]) -> Description {
  claim every term: Term {
    result.says(term) == (@shows(term) and features.has(term.feature))
  }

  Description.of(features.map(feature => @term_for(feature)))
}

expect Plant.jarrah.description([:tip, :shape]).terms() == [:lanceolate, :acuminate]
