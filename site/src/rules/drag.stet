import widgets/range_slider { Range }
import ./press { Press }
import ./slices { only }

// A press on one of a chart's columns, which may go on to sweep across others.
pub data Drag { press: Press, start: Int, before: Range, has_moved: Bool = false }

// Gives the brush for a pointer that's now over this column. Nothing changes until the pointer has
// been dragged out of its first column, since a finger that lands on the chart may only be
// scrolling the page.
pub fn Drag.move_to(edit self, column: Int) -> Range {
  if @press.is_dragging and column != @start { @has_moved = true }
  if @has_moved {
    Range { low: min(@start, column), high: max(@start, column) }
  } else {
    @before
  }
}

// A click picks its column, or clears the brush if that column was all that it had.
pub fn Drag.after_click(self, everything: Range) -> Range {
  if @before == only(@start) { everything } else { only(@start) }
}

test "a drag can go either way, and can come back to its first column" {
  var drag = Drag { press: Press(PointerEvent {}), start: 4, before: only(8) }
  expect drag.move_to(4) == only(8)
  expect drag.move_to(6) == Range { low: 4, high: 6 }
  expect drag.move_to(1) == Range { low: 1, high: 4 }
  expect drag.move_to(4) == only(4)
}
