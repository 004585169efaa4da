// A finger wobbles by about this many pixels before it's going anywhere.
const wobble = 8.0

// A pointer that's down. A mouse is dragging from the start. A finger or a pen may only be about to
// scroll the page, so it isn't dragging until it has gone further sideways than up or down.
pub type Press { pub readonly pointer: Int, x: F64, y: F64, pub readonly is_dragging: Bool }

pub fn Press.new(event: PointerEvent) -> Press {
  Press {
    pointer: event.id,
    x: event.client_x,
    y: event.client_y,
    is_dragging: not (event.touch or event.pen),
  }
}

pub fn Press.follow(edit self, event: PointerEvent) {
  (across, down) = ((event.client_x - @x).abs(), (event.client_y - @y).abs())
  if across > wobble and across > down { @is_dragging = true }
}

test "a finger drags once it has gone sideways, and then wherever it goes" {
  var press = Press(PointerEvent { touch: true, client_x: 100.0, client_y: 100.0 })
  for (x, y, is_dragging) in [
    (105.0, 100.0, false), (80.0, 80.0, false), (80.0, 110.0, true), (100.0, 300.0, true),
  ] {
    press.follow(PointerEvent { client_x: x, client_y: y })
    expect press.is_dragging == is_dragging
  }
}

expect Press(PointerEvent {}).is_dragging
