// Raises or lowers a part as the mouse drags it in the picture.
import page
import extra/sortable/dragging
import ../rules/parts { Part }
import ../state/held_part
import ../state/part_edits
import ./layout { Scale, picture_height, width }

// Where a part and the pointer were when a drag began.
data Grip { id: u8 = 0, level: Int = 0, y: F64 = 0.0 }

pub helper lifter(scale: Scale) {
  var grip = Grip {}

  live drag = dragging.drag<u8>(
    on.lift: follow(),
    on.follow: follow(),
    on.drop: put_down(),
    on.cancel: put_back(),
  )

  task cancel_on_escape {
    run while @drag.is_lifted

    await Window.wait_for_key("Escape")
    put_back()
    @drag.stop()
  }

  // Returns false if this press can't begin a drag.
  pub fn grab(part: Part, event: PointerEvent) -> Bool {
    if not @drag.begin(part.id, event.handle) { return false }
    event.stop_propagation()
    @grip = Grip { id: part.id, level: part.level.units, y: event.client_y }
    true
  }

  fn follow() {
    picture = page.rect("#side-view") else return
    raised = (@grip.y - @drag.pointer.y) * F64(width) / picture.width
    distance = raised.round().to_int_clamped(-picture_height, picture_height)
    held_part.move_to(@grip.id, scale.raise(@grip.level, distance))
  }
}

fn put_down() {
  (id, level) = held_part.release() else return
  part_edits.change(id, it => it.level = level)
}

fn put_back() { _ = held_part.release() }
