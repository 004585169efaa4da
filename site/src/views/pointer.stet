import browser
import ../rules/press { Press }

// Follows one pointer at a time over a control whose value is `chosen`, and ignores a second
// finger. The control passes on its events, and hears back only about the pointer that's being
// followed.
pub helper follower<T: Copy + Owned>(
  chosen: T,
  on.land: PointerEvent,
  on.move: PointerEvent,
  on.lift,
  on.give_back: T,
) {
  var press: Press? = none
  var stopped_a_glide = false

  // What was chosen as the pointer landed.
  pub var before = chosen
  pub live is_down = @press is not none
  pub live is_dragging = @press?.is_dragging else false

  fn is_followed(event: PointerEvent) -> Bool { @press?.pointer == event.id }

  pub fn land(event: PointerEvent) {
    if @is_down and not is_followed(event) { return }
    (@press, @before, @stopped_a_glide) = (Press(event), chosen, false)
    on.land(event)
  }

  // A browser won't let a touchstart be canceled while the page is gliding after a swipe.
  pub fn touch(touchstart: EventHandle) {
    @stopped_a_glide = browser.event_of(touchstart)?.cancelable == false
  }

  pub fn move(event: PointerEvent) {
    if not is_followed(event) { return }
    if edit @press is some(held) { held.follow(event) }
    on.move(event)
  }

  // A finger that landed to stop the page gliding isn't a tap, so its lifting means nothing.
  pub fn lift(event: PointerEvent) {
    if not is_followed(event) { return }
    if not @stopped_a_glide { on.lift() }
    @press = none
  }

  pub fn cancel() {
    if @is_down { on.give_back(@before) }
    @press = none
  }
}
