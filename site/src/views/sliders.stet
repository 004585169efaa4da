// Sliders that a finger can scroll the page from, without changing them.
import widgets/range_slider { Range }
import ./pointer { follower }

pub view Slider(label: Str, chosen: Int, max: Int, step: Int, on.choose: Int, ...div) {
  var thumb = chosen

  <Guard chosen={chosen} thumb={edit @thumb} on.choose={on.choose(value)} ...>
    <input type="range" aria-label={label} max={max} step={step} value={edit @thumb}/>
  </Guard>
}

pub view RangeSlider(
  edit chosen: Range,
  whole: Range,
  step: Int,
  low_label: Str,
  high_label: Str,
  ...div,
) {
  var thumbs = @chosen

  <Guard chosen={@chosen} thumb={edit @thumbs} on.choose={@chosen = value}>
    <range_slider.Slider
      low_label={low_label}
      high_label={high_label}
      min={whole.low}
      max={whole.high}
      step={step}
      value={edit @thumbs}
      ...
    />
  </Guard>
}

// A browser's slider jumps to a finger as it lands, even if the finger goes on to scroll the page.
// So the slider in here is tied to `thumb`, and its moves are only passed on once they're known to
// be meant: at once for a mouse or a key, and for a finger when it goes sideways or lifts.
view Guard<T: Copy + Owned + Equal>(
  chosen: T,
  edit thumb: T,
  children: view(),
  on.choose: T,
  ...div,
) {
  var held_back: T? = none

  // While the page scrolls, a finger has no pointer events, but can still move the slider.
  var is_touched = false

  live finger = follower(
    chosen,
    on.land: @held_back = none,
    on.move: pass_on_drag(),
    on.lift: pass_on(),
    on.give_back: give_back(value),
  )

  task follow_other_controls {
    restart on chosen

    @thumb = chosen
  }

  fn pass_on() {
    if @held_back.take() is some(wanted) { on.choose(wanted) }
  }

  fn pass_on_drag() {
    if @finger.is_dragging { pass_on() }
  }

  // A finger that never dragged has passed nothing on.
  fn give_back(before: T) {
    if @finger.is_dragging { on.choose(before) }
  }

  fn slide() {
    is_meant = if @finger.is_down { @finger.is_dragging } else { not @is_touched }
    if is_meant { on.choose(@thumb) } else { (@held_back, @thumb) = (@thumb, chosen) }
  }

  <div
    on.input={slide()}
    on.pointerdown={if event.touch or event.pen { @finger.land(event) }}
    on.pointermove={@finger.move(event)}
    on.pointerup={@finger.lift(event)}
    on.pointercancel={@finger.cancel()}
    on.touchstart={
      @is_touched = true
      @finger.touch(event.handle)
    }
    on.touchend={@is_touched = false}
    on.touchcancel={@is_touched = false}
    ...
  >
    children()
  </div>
}
