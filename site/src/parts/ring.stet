// A ring at the leaf's widest point, which sets its width and its widest point in one drag. The
// sliders do the same from the keyboard.
import page

import ../drawing/blade
import ../drawing/curve { Point, point }
import ../drawing/leaf
import ../rules/sprig { Sprig }
import ./double_click { FirstClick }
import ./pictures { leaf_frame }

// The pointer that holds the ring, and how far from the ring's middle it took hold.
data Hold { pointer: Int, offset: Point }

pub view Ring(sprig: Sprig, on.change: Sprig) {
  var hold: Hold? = none
  var first_click = FirstClick()
  live place = blade.widest_point(sprig)

  fn take_hold(event: PointerEvent) {
    if event.button != 0 or @first_click.is_repeated_by(event) { return }
    at = on_leaf(event) else return
    @hold = Hold { pointer: event.id, offset: at - @place }
  }

  fn drag(event: PointerEvent) {
    held = @hold else return
    if held.pointer != event.id { return }
    to = (on_leaf(event) else return) - held.offset
    on.change(sprig.turned(:width, percent(to.x * 2.0)).turned(:widest, percent(to.y)))
  }

  <div
    class="ring"
    class.held={@hold is not none}
    title="Drag to change the width and the widest point"
    style.left="{100.0 * (@place.x * leaf.length - leaf_frame.left) / leaf_frame.width}%"
    style.top="{100.0 * (-@place.y * leaf.length - leaf_frame.top) / leaf_frame.height}%"
    on.pointerdown={take_hold(event)}
    on.mousedown={if @first_click.is_repeated_by(event) { @hold = none }}
    on.pointermove={drag(event)}
    on.pointerup={@hold = none}
    on.pointercancel={@hold = none}
  ></div>
}

fn percent(share: F64) -> Int { (share * 100.0).round().to_int_clamped(0, 100) }

// Where the pointer is, in leaf lengths from the base of the blade.
fn on_leaf(event: PointerEvent) -> Point? {
  picture = try page.rect(".one-leaf")
  x = leaf_frame.left + leaf_frame.width * (event.client_x - picture.x) / picture.width
  y = leaf_frame.top + leaf_frame.height * (event.client_y - picture.y) / picture.height
  point(x, -y) / leaf.length
}
