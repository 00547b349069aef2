import test_tabs { BrowserTab, css, open_tab }

import ../drawing/curve { point }
import ../drawing/leaf
import ../drawing/ruler
import ../helpers { sprig_shown }
import ../rules/glossary { Term }
import ../rules/sprig { Dial }
import ../wording

with test_tabs

fn open_explore() -> BrowserTab {
  tab = open_tab("/")
  tab.click("Explore")
  tab
}

test "the names follow the sliders" {
  tab = open_explore()
  expect tab.texts(css("dt")) == ["ovate", "serrate", "acute", "opposite"]
  tab.type("Leaf width", "20")
  tab.type("Widest point", "70")
  tab.type("Tooth shape", "10")
  tab.type("Tip", "180")
  tab.type("Leaves at a node", "4")
  expect tab.texts(css("dt")) == ["oblanceolate", "crenate", "truncate", "whorled"]
}

test "the drawing follows the sliders" {
  tab = open_explore()
  tab.type("Edge cuts", "40")
  tab.type("Leaves at a node", "5")
  drawn = Sprig { width: 46, widest: 32, depth: 40, teeth: 88, tip: 62, leaves: 5 }
  expect tab.attribute(css(".one-leaf .blade"), "d") == leaf.outline_path(drawn)
  expect tab.count(css(".sheet .node")) == 3 and tab.count(css(".sheet .placed")) == 15
}

test "Explore's sprig is apart from the round's, isn't saved, and lasts until a reload" {
  tab = open_explore()
  tab.type("Leaf width", "90")
  tab.click("Practise")
  expect sprig_shown(tab).width == 44 and tab.is_disabled("Check")
  tab.click("Explore")
  expect sprig_shown(tab).width == 90 and tab.stored(:local, "notebook") is none
  tab.reload()
  tab.click("Explore")
  expect sprig_shown(tab).width == 46
}

test "each slider reaches every setting of its dial" {
  set_time_limit(120s)
  tab = open_explore()
  for dial in Dial.all {
    for setting in dial.range.low..=dial.range.high {
      tab.type(css("#dial-{dial.name}"), "{setting}")
      expect tab.attribute(css("#dial-{dial.name}"), "aria-valuetext")
        == wording.reading(dial, setting)
    }
  }
}

test "the tooth slider says why it does nothing to a smooth edge" {
  tab = open_explore()
  expect not tab.is_visible("Cut the edge to see its teeth")
  tab.type("Edge cuts", "0")
  expect tab.is_visible("Cut the edge to see its teeth")
}

// Whether a lens shows this sprig's leaf, with this point of it in view.
fn looks_at(tab: BrowserTab, lens: Int, drawn: Sprig, x: F64, y: F64) -> Bool {
  selector = ".lenses > :nth-child({lens})"
  view_box = tab.attribute(css("{selector} svg"), "viewBox") else ""
  [left, top, width, height] =
    view_box.words().list().filter_map(it => it.to_float()) else return false
  tab.attribute(css("{selector} .blade"), "d") == leaf.outline_path(drawn)
    and left < x < left + width
    and top < y < top + height
}

test "the lenses look at the tip and the widest point" {
  tab = open_explore()
  drawn = Sprig { width: 46, widest: 32, depth: 12, teeth: 88, tip: 62, leaves: 2 }

  // The leaf is 300 long, so it's widest 69 from the midrib and 96 up.
  expect looks_at(tab, 1, drawn, 0.0, -300.0) and looks_at(tab, 2, drawn, 69.0, -96.0)
}

test "on a linear leaf, the close-up shows an obtuse tip as obtuse and an acute one as acute" {
  (tip, least, most) =
    each((114, 90.0, 164.0), (140, 90.0, 164.0), (61, 45.0, 89.0), (73, 45.0, 89.0))
  tab = open_explore()
  tab.type("Leaf width", "6")
  tab.type("Widest point", "50")
  tab.type("Edge cuts", "0")
  tab.type("Tip", "{tip}")

  view_box = tab.attribute(css(".lenses > :first-child svg"), "viewBox") else panic("no close-up")
  width = view_box.words().list()[2].to_float() else panic("the close-up has no width")
  outline = tab.attribute(css(".lenses > :first-child .blade"), "d") else panic("no outline")
  expect least <= ruler.tip_span(outline, width) <= most
}

test "the close-up on the page shows each kind of edge as its word" {
  (depth, teeth, term) =
    each((7, 23, Term.crenate), (18, 56, Term.dentate), (7, 77, Term.serrate), (31, 15, Term.lobed))
  tab = open_explore()
  outline_in_lens = css(".lenses > :last-child .blade")
  tab.type("Edge cuts", "0")
  smooth = tab.attribute(outline_in_lens, "d") else panic("no outline")
  tab.type("Edge cuts", "{depth}")
  tab.type("Tooth shape", "{teeth}")
  outline = tab.attribute(outline_in_lens, "d") else panic("no outline")

  view_box = tab.attribute(css(".lenses > :last-child svg"), "viewBox") else panic("no close-up")
  [left, top, side, _] =
    view_box.words().list().filter_map(it => it.to_float()) else panic("{view_box} isn't a box")
  radius = side / 2.0
  expect ruler.close_up(outline, smooth, point(left + radius, top + radius), radius).word() == term
}
