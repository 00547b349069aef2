// Lays out a feature's map, on which each term has a territory. Distances are percentages of the
// map, from its bottom left corner.
import ../rules/span { Span, span }
import ../rules/sprig { Dial, Feature, Sprig }

pub data Area { left: F64, bottom: F64, width: F64, height: F64 }

// A feature that has only one dial is laid out in rows, with nothing across.
pub fn across(feature: Feature) -> Dial? {
  match feature {
    :shape => :width
    :edge => :depth
    :tip | :arrangement => none
  }
}

pub table up(feature: Feature) -> Dial {
  :shape       => :widest
  :edge        => :teeth
  :tip         => :tip
  :arrangement => :leaves
}

// Where a setting's cell begins. Widths and depths are stretched at their low end, to leave room
// for the slim territories of linear and entire.
fn offset(dial: Dial, setting: Int) -> F64 {
  scale = if dial is :width | :depth { 0.6 } else { 1.0 }
  (low, high) = (F64(dial.range.low).pow(scale), F64(dial.range.high + 1).pow(scale))
  100.0 * (F64(setting).pow(scale) - low) / (high - low)
}

// The area that covers these settings.
pub fn area(feature: Feature, settings: fn(Dial) -> Span) -> Area {
  (bottom, top) = ends(up(feature), settings(up(feature)))
  (left, right) = if across(feature) is some(dial) {
    ends(dial, settings(dial))
  } else {
    (0.0, 100.0)
  }

  Area { left, bottom, width: right - left, height: top - bottom }
}

fn ends(dial: Dial, settings: Span) -> (F64, F64) {
  (offset(dial, settings.low), offset(dial, settings.high + 1))
}

// The middle of a sprig's own cell.
pub fn spot(feature: Feature, sprig: Sprig) -> (F64, F64) {
  cell = area(feature, dial => span(sprig.at(dial), sprig.at(dial)))
  (cell.left + cell.width / 2.0, cell.bottom + cell.height / 2.0)
}
