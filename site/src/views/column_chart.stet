import widgets/range_slider { Range }
import ../rules/calendar
import ../rules/drag { Drag }
import ../rules/mixture { Mixture }
import ../rules/press { Press }
import ../rules/slices { heaviest, only }
import ../rules/way { all_depths, all_months, band_meters }
import ../words
import ./marks { Stack }
import ./slider_guard { SliderGuard, stops_a_glide }

pub table Axis | title: Str      | everything: Range | step: Int   | low_label: Str    | high_label: Str {
  depth        | "Depth, metres" | all_depths        | band_meters | "Shallowest band" | "Deepest band"
  month        | "Month"         | all_months        | 1           | "First month"     | "Last month"
}

fn Axis.tick(self, column: Int) -> Text {
  if self == :depth { "{column}" } else { calendar.short_month_name(column) }
}

fn Axis.describe(self, column: Int) -> Text {
  if self == :depth { words.depths(only(column)) } else { words.months(only(column)) }
}

// Columns that can be brushed by dragging across them, or by the slider below them.
pub view ColumnChart(axis: Axis, slices: [(Int, Mixture)], edit brush: Range) {
  var drag: Drag? = none
  var thumbs = @brush

  fn column_under(event: PointerEvent) -> Int {
    slices[(event.x / event.width * F64(slices.size)).to_int_clamped(0, slices.size - 1)].0
  }

  fn press(event: PointerEvent) {
    is_second_finger = @drag is some(held) and held.press.pointer != event.id
    if event.button != 0 or is_second_finger { return }
    @drag = Drag { press: Press(event), start: column_under(event), before: @brush }
  }

  fn sweep(event: PointerEvent) {
    var held = @drag else return
    if held.press.pointer != event.id { return }
    held.press.follow(event)
    @brush = held.move_to(column_under(event))
    @drag = held
  }

  fn release(event: PointerEvent) {
    held = @drag else return
    if held.press.pointer != event.id { return }
    if not (held.has_moved or held.press.stopped_a_glide) {
      @brush = held.after_click(axis.everything)
    }

    @drag = none
  }

  fn cancel() {
    if @drag.take() is some(held) { @brush = held.before }
  }

  <figure class="by-{axis.name}" style.--columns={slices.size}>
    <figcaption><h3>{axis.title}</h3><span class="key">"Drag across"</span></figcaption>
    <div
      class="plot"
      class.is-brushed={@brush != axis.everything}
      tabindex="-1"
      on.pointerdown={press(event)}
      on.touchstart={
        if edit @drag is some(held) { held.press.stopped_a_glide = stops_a_glide(event.handle) }
      }
      on.pointermove={sweep(event)}
      on.pointerup={release(event)}
      on.pointercancel={cancel()}
      on.keydown.escape={cancel()}
    >
      for (column, mixture) in slices key column {
        description = "{axis.describe(column)}: {words.landings(mixture)}"
        <div
          class="column"
          class.picked={@brush.low <= column <= @brush.high}
          role="img"
          aria-label={description}
          data-tip={if @drag is none { description }}
        >
          <span
            class="bar"
            style.height="{words.percent(mixture.landed.total(), heaviest(slices))}%"
          >
            <small>{words.tonnes(mixture.landed.total())}</small>
            <Stack landed={mixture.landed}/>
          </span>
        </div>
      }
    </div>
    <div class="ticks" aria-hidden="true">
      for (column, _) in slices key column { <span>{axis.tick(column)}</span> }
    </div>
    <SliderGuard chosen={@brush} thumb={edit @thumbs} on.choose={@brush = value}>
      <range_slider.Slider
        class="thumbs"
        aria-label={axis.title}
        low_label={axis.low_label}
        high_label={axis.high_label}
        min={axis.everything.low}
        max={axis.everything.high}
        step={axis.step}
        value={edit @thumbs}
      />
    </SliderGuard>
  </figure>
}
