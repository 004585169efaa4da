import browser
import ../rules/press { Press }

// A browser won't let a touchstart be canceled while the page is gliding after a swipe.
pub fn stops_a_glide(touchstart: EventHandle) -> Bool {
  browser.event_of(touchstart)?.cancelable == false
}

// A browser's slider jumps to a finger as it lands, even if the finger goes on to scroll the page.
// So the slider in here is tied to `thumb`, and its moves are only passed on once they're known to
// be meant: at once for a mouse or a key, and for a finger when it goes sideways or lifts.
pub view SliderGuard<T: Copy + Owned + Equal>(
  chosen: T,
  edit thumb: T,
  children: view(),
  on.choose: T,
  ...div,
) {
  var press: Press? = none
  var before_press = chosen
  var held_back: T? = none

  // While the page scrolls, a finger has no pointer events, but can still move the slider.
  var is_touched = false

  task follow_other_controls {
    restart on chosen

    @thumb = chosen
  }

  fn pass_on() {
    if @held_back.take() is some(wanted) { on.choose(wanted) }
  }

  fn slide() {
    is_meant = @press?.is_dragging else (not @is_touched)
    if is_meant {
      on.choose(@thumb)
    } else {
      if @press is not none { @held_back = @thumb }
      @thumb = chosen
    }
  }

  fn land(event: PointerEvent) {
    started = Press(event)
    if @press is none and not started.is_dragging { (@press, @before_press) = (started, chosen) }
  }

  fn follow(event: PointerEvent) {
    var held = @press else return
    if held.pointer != event.id { return }
    held.follow(event)
    @press = held
    if held.is_dragging { pass_on() }
  }

  fn lift(event: PointerEvent) {
    held = @press else return
    if held.pointer != event.id { return }
    @press = none
    if held.stopped_a_glide { @held_back = none } else { pass_on() }
  }

  fn cancel() {
    @held_back = none
    if @press.take() is some(held) and held.is_dragging { on.choose(@before_press) }
  }

  <div
    on.input={slide()}
    on.pointerdown={land(event)}
    on.pointermove={follow(event)}
    on.pointerup={lift(event)}
    on.pointercancel={cancel()}
    on.touchstart={
      @is_touched = true
      if edit @press is some(held) { held.stopped_a_glide = stops_a_glide(event.handle) }
    }
    on.touchend={@is_touched = false}
    on.touchcancel={@is_touched = false}
    ...
  >
    children()
  </div>
}
