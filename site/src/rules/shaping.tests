import ../drawing/leaf
import ../drawing/stem

fn look_alike(one: Sprig, other: Sprig) -> Bool {
  leaf.outline_path(one) == leaf.outline_path(other)
    and stem.placements(one) == stem.placements(other)
}

test "moving a slider counts as shaping exactly when that slider does something to the drawing" {
  var round = Shaping(Plant.all[each(0..Plant.all.size)], Feature.all, u8(each(0..6)))
  start = round.sprig
  for dial in Dial.all {
    ends = [dial.range.low, dial.range.high].map(end => start.turned(dial, end))
    for moved in ends.filter(it => it != start) {
      round.sprig = moved
      expect round.has_shaped(dial.feature) == not look_alike(ends[0], ends[1])
    }
  }
}
