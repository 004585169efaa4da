import widgets/range_slider { Range }
import ../rules/calendar
import ../rules/drag { Drag }
import ../rules/mixture { Mixture }
import ../rules/slices { heaviest, only }
import ../rules/way { all_depths, all_months, band_meters }
import ../words
import ./marks { Stack }
import ./pointer { follower }
import ./sliders { RangeSlider }

pub table Axis | title: Str      | everything: Range | step: Int   | low_label: Str    | high_label: Str {
  depth        | "Depth, metres" | all_depths        | band_meters | "Shallowest band" | "Deepest band"
  month        | "Month"         | all_months        | 1           | "First month"     | "Last month"
}

fn Axis.tick(self, column: Int) -> Text {
  if self == :depth { "{column}" } else { calendar.short_month_name(column) }
}

fn Axis.describe(self, column: Int) -> Text {
  if self == :depth { words.depths(only(column)) } else { words.months(only(column)) }
}

// Columns that can be brushed by dragging across them, or by the slider below them.
pub view ColumnChart(axis: Axis, slices: [(Int, Mixture)], edit brush: Range) {
  // This is the latest press, and starts afresh as each one lands.
  var drag = Drag { start: 0 }
  live pointer = follower(
    @brush,
    on.land: @drag = Drag { start: column_under(value) },
    on.move: sweep(value),
    on.lift: release(),
    on.give_back: @brush = value,
  )

  fn column_under(event: PointerEvent) -> Int {
    slices[(event.x / event.width * F64(slices.size)).to_int_clamped(0, slices.size - 1)].0
  }

  fn sweep(event: PointerEvent) {
    swept = if @pointer.is_dragging { @drag.move_to(column_under(event)) } else { none }
    @brush = swept else @pointer.before
  }

  fn release() {
    if not @drag.has_moved { @brush = @drag.after_click(@pointer.before, axis.everything) }
  }

  <figure class="by-{axis.name}" style.--columns={slices.size}>
    <figcaption><h3>{axis.title}</h3><span class="key">"Drag across"</span></figcaption>
    <div
      class="plot"
      class.is-brushed={@brush != axis.everything}
      tabindex="-1"
      on.pointerdown={if event.button == 0 { @pointer.land(event) }}
      on.touchstart={@pointer.touch(event.handle)}
      on.pointermove={@pointer.move(event)}
      on.pointerup={@pointer.lift(event)}
      on.pointercancel={@pointer.cancel()}
      on.keydown.escape={@pointer.cancel()}
    >
      for (column, mixture) in slices key column {
        description = "{axis.describe(column)}: {words.landings(mixture)}"
        <div
          class="column"
          class.picked={@brush.low <= column <= @brush.high}
          role="img"
          aria-label={description}
          data-tip={if not @pointer.is_down { description }}
        >
          <span
            class="bar"
            style.height="{words.percent(mixture.landed.total(), heaviest(slices))}%"
          >
            <small>{words.tonnes(mixture.landed.total())}</small>
            <Stack landed={mixture.landed}/>
          </span>
        </div>
      }
    </div>
    <div class="ticks" aria-hidden="true">
      for (column, _) in slices key column { <span>{axis.tick(column)}</span> }
    </div>
    <RangeSlider
      class="thumbs"
      aria-label={axis.title}
      low_label={axis.low_label}
      high_label={axis.high_label}
      whole={axis.everything}
      step={axis.step}
      chosen={edit @brush}
    />
  </figure>
}
