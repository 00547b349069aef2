import ../drawing/leaf
import ../drawing/stem
import ../wording
import ./meaning { finding }
import ./notebook { Notebook }
import ./round { Round }

fn look_alike(one: Sprig, other: Sprig) -> Bool {
  leaf.outline_path(one) == leaf.outline_path(other)
    and stem.placements(one) == stem.placements(other)
}

test "moving a slider counts as shaping exactly when that slider does something to the drawing" {
  dealt = Shaping(Plant.all[each(0..Plant.all.size)], Feature.all, u8(each(0..6)))
  start = dealt.sprig
  for dial in Dial.all {
    ends = [dial.range.low, dial.range.high].map(end => start.turned(dial, end))
    for moved in ends.filter(it => it != start) {
      expect reshaped(dealt, moved).has_shaped(dial.feature) == not look_alike(ends[0], ends[1])
    }
  }
}

fn turn(edit round: Shaping, dial: Dial, settings: [Int]) {
  for setting in settings { round.reshape(round.sprig.turned(dial, setting)) }
}

test "an arrangement that's put back is hers, and so is a smooth edge once she has tried cutting it" {
  (has_cut, serrate) = each((false, "no evidence yet"), (true, "used for entire"))
  var round = Shaping(:myoporum, [:edge, :arrangement], 0), notebook = Notebook {}
  expect wording.sentence(round.description) == "Leaves alternate; edges serrate."
  expect round.sprig.leaves == 2 and round.sprig.depth == 0

  turn(edit round, :leaves, [3, 2])
  turn(edit round, :teeth, [100])
  if has_cut { turn(edit round, :depth, [10, 0]) }
  expect round.is_ready()
  expect round.description.marks(round.sprig).map(it => it.is_right) == [false, false]

  Round.shaping(round).write_up(edit notebook)
  expect wording.finding_in_brief(finding(notebook, :alternate)) == "used for opposite"
  expect wording.finding_in_brief(finding(notebook, :serrate)) == serrate
}
