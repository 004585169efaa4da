import widgets/range_slider { Range }
import ./slices { only }

// A press on one of a chart's columns, which may go on to sweep across others.
pub data Drag { start: Int, has_moved: Bool = false }

// Gives the brush for a pointer that's been dragged to this column, or none if it has yet to leave
// its first one.
pub fn Drag.move_to(edit self, column: Int) -> Range? {
  if column != @start { @has_moved = true }
  if not @has_moved { return none }
  Range { low: min(@start, column), high: max(@start, column) }
}

// A click picks its column, or clears the brush if that column was all that it had.
pub fn Drag.after_click(self, before: Range, everything: Range) -> Range {
  if before == only(@start) { everything } else { only(@start) }
}

test "a drag can go either way, and can come back to its first column" {
  var drag = Drag { start: 4 }
  expect drag.move_to(4) is none
  expect drag.move_to(6) == Range { low: 4, high: 6 }
  expect drag.move_to(1) == Range { low: 1, high: 4 }
  expect drag.move_to(4) == only(4)
}
