import test_tabs { BrowserTab, css, open_tab }
import ../helpers { open_on_phone }
import ../rules/allowances { lowest }
import ../rules/species { Species }
import ../rules/trips { pairs }

with test_tabs

// Each field's label, and a number that it can take.
fn fields() -> List<(Text, Int)> {
  var all: List<(Text, Int)> = [("Lease in kilograms", 725)]
  for pair in pairs {
    all.push(("Days of {pair.gear.label} at {pair.ground.label}", 12))
  }

  for species in Species.all {
    all.push(("Allowance of {species.name}", lowest(species) + 9))
  }

  all
}

type WayIn = click | tap | tab_key

fn WayIn.go_into(self, tab: BrowserTab, field: Str) {
  match self {
    :click => tab.click(field)
    :tap => tab.tap(field)
    :tab_key => {
      tab.press_in(field, "shift+tab")
      tab.press("tab")
    }
  }
}

// `type` would empty the field first, so this presses each key.
test "however any field is gone into, what's typed replaces its number" {
  set_time_limit(120s)
  way_in = each(WayIn.click, WayIn.tap, WayIn.tab_key)
  address = "/?cod=3000&seine_at_fair_bank=100"
  tab = if way_in == :tap { open_on_phone(address) } else { open_tab(address) }
  expect tab.count(css("input:not([type=range])")) == fields().size
  for (field, number) in fields() {
    way_in.go_into(tab, field)
    for digit in "{number}".chars { tab.press("{digit}") }
    expect (field, tab.value(field)) == (field, "{number}")
  }
}

test "a tap goes into the lease field afresh after the slider, though the field kept the focus" {
  tab = open_on_phone("/")
  tab.tap("Lease in kilograms")
  tab.press("9")
  tab.tap("Lease of cod")
  tab.tap("Lease in kilograms")
  for key in ["5", "0", "0"] { tab.press(key) }
  expect tab.address() == "/?cod=500"

  // One more tap places the caret, so that a number can be corrected.
  tab.tap("Lease in kilograms")
  tab.press("1")
  expect tab.value("Lease in kilograms").size == 4
}
