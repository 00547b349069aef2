// A sprig is the settings of six dials, and nothing else. The controls, the glossary's ranges and
// the drawing all speak of these same dials.
import json { Json }

import ./span { Span, span }

// What a word can be about.
pub table Feature | label: Str {
  shape           | "Shape"
  edge            | "Edge"
  tip             | "Tip"
  arrangement     | "Arrangement"
}

pub table Dial | feature: Feature | range: Span {
  width        | :shape           | span(4, 100)
  widest       | :shape           | span(20, 80)
  depth        | :edge            | span(0, 60)
  teeth        | :edge            | span(0, 100)
  tip          | :tip             | span(10, 300)
  leaves       | :arrangement     | span(1, 5)
}

pub data Sprig {
  // The leaf's width, as a percentage of its length.
  width: Int = 44,
  // Where the leaf is widest, as a percentage of the way from its stalk to its tip.
  widest: Int = 50,
  // How deeply the edge is cut, as a percentage of the way to the midrib.
  depth: Int = 0,
  // The teeth are rounded at 0, point outward at 50 and point forward at 100.
  teeth: Int = 15,
  // The angle inside the tip, in degrees. Past 180, it's a notch.
  tip: Int = 78,
  // How many leaves grow from each node of the stem.
  leaves: Int = 1,
}
  where 4 <= width <= 100
    and 20 <= widest <= 80
    and 0 <= depth <= 60
    and 0 <= teeth <= 100
    and 10 <= tip <= 300
    and 1 <= leaves <= 5

Sprig is Json

pub fn Feature.dials(self) -> List<Dial> { Dial.all.filter(dial => dial.feature == self) }

pub fn Sprig.at(self, dial: Dial) -> Int {
  claim dial.range.has(result)

  match dial {
    :width => @width
    :widest => @widest
    :depth => @depth
    :teeth => @teeth
    :tip => @tip
    :leaves => @leaves
  }
}

// An edge with no cuts has no teeth, so their dial does nothing to it.
pub fn Sprig.is_idle(self, dial: Dial) -> Bool { dial == :teeth and @depth == 0 }

// Builds a sprig from a setting for each dial. A dial stops at the end of its range.
pub fn Sprig.from_dials(setting: pure fn(Dial) -> Int) -> Sprig {
  Sprig {
    width: Dial.width.range.nearest(setting(:width)),
    widest: Dial.widest.range.nearest(setting(:widest)),
    depth: Dial.depth.range.nearest(setting(:depth)),
    teeth: Dial.teeth.range.nearest(setting(:teeth)),
    tip: Dial.tip.range.nearest(setting(:tip)),
    leaves: Dial.leaves.range.nearest(setting(:leaves)),
  }
}

// What a control does. It reaches every setting in its dial's range, and moves no other dial.
pub fn Sprig.turned(self, dial: Dial, to: Int) -> Sprig {
  claim if dial.range.has(to) { result.at(dial) == to }
  claim every other: Dial { other == dial or result.at(other) == @at(other) }

  Sprig.from_dials(each_dial => if each_dial == dial { to } else { @at(each_dial) })
}

// This sprig, with one feature taken from another.
pub fn Sprig.grafted(self, feature: Feature, from: Sprig) -> Sprig {
  Sprig.from_dials(dial => if dial.feature == feature { from.at(dial) } else { @at(dial) })
}

test "a dial stops at the ends of its range" {
  expect Sprig {}.turned(:width, 900) == Sprig { width: 100 }
  expect Sprig {}.turned(:leaves, -2) == Sprig { leaves: 1 }
}

test "a graft takes both of a feature's dials, and no others" {
  donor = Sprig { width: 9, widest: 70, depth: 12, teeth: 90, tip: 20, leaves: 3 }
  expect Sprig {}.grafted(:edge, donor) == Sprig { depth: 12, teeth: 90 }
}
