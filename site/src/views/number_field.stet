import browser
import ./messages { Field }

// A field for a whole number from `least` to `most`, which counts as it's typed. If it waited for
// the field to be left, the press that left it would act on a page that the person hadn't seen.
//
// A refusal outlasts the refused text, or its message would go, and the page would shift, under the
// press that leaves the field.
pub view NumberField(
  field: Field,
  number: Int,
  least: Int = 0,
  most: Int,
  on.choose: Int,
  ...input,
) {
  var typed: Int? = number

  // This lasts from the first key until the number is entered or the field is left.
  var is_typing = false

  // The number goes back to this while the field has none in it.
  var before_typing = number

  // A finger on a slider leaves the focus here, so a tap that comes back has to select the number.
  var was_set_elsewhere = false

  // A tap could put the caret on either side of a 0, and typing 5 could then give 50.
  fn select_number(event: EventHandle) {
    browser.event_of(event)?.target?.as<HTMLInputElement>()?.select()
    @was_set_elsewhere = false
  }

  fn show_number() {
    @typed = number
    @before_typing = number
    @is_typing = false
  }

  // A number that's out of range stays in the field until it's entered, so that it can be
  // corrected.
  task follow_other_controls {
    restart on number

    shown = @typed else @before_typing
    meant = if @is_typing { shown.clamp(least, most) } else { shown }
    if meant != number {
      show_number()
      messages.clear_refusal(field)
      @was_set_elsewhere = true
    }
  }

  // Some browsers leave the focus here when a button is pressed, and the refused text with it.
  task drop_refused_text {
    run while not messages.is_refused(field)

    if @typed is none { show_number() }
  }

  <input
    inputmode="numeric"
    value={edit @typed}
    aria-invalid={@typed is none}
    on.input={
      @is_typing = true
      if @typed is none { messages.refuse(field) } else { messages.clear_refusal(field) }
      on.choose(@typed else @before_typing)
    }
    on.change={if @typed is not none { show_number() }}
    on.focus={select_number(event.handle)}
    on.click={if @was_set_elsewhere { select_number(event.handle) }}
    on.blur={show_number()}
    ...
  />
}
