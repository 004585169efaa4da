// How each step is taken on the page.
import test_tabs { BrowserTab, css, role }
import ../helpers { Pointer, enter }
import ../rules/trips { Gear, Ground }
import ./steps { Step }

// The grid has six headings, and then a heading and five tiles for each row.
pub fn tile_selector(ground: Ground?, gear: Gear?) -> Text {
  row = ground.map(it => Int(it) + 1) else 0
  column = gear.map(it => Int(it) + 1) else 0
  ".tiles > :nth-child({8 + row * 6 + column})"
}

pub fn perform(tab: BrowserTab, step: Step, pointer: Pointer = :mouse) {
  match step {
    :ground(picked) => pointer.press(tab, picked.label)
    :gear(picked) => pointer.press(tab, picked.label)
    :bands(one, other) => {
      tab.type("Shallowest band", "0")
      tab.type("Deepest band", "{max(one, other) * 20}")
      tab.type("Shallowest band", "{min(one, other) * 20}")
    }
    :column(band) => pointer.press(tab, css(".by-depth .column:nth-child({band + 1})"))
    :months(one, other) => {
      tab.type("First month", "1")
      tab.type("Last month", "{max(one, other)}")
      tab.type("First month", "{min(one, other)}")
    }
    :tile(ground, gear) => pointer.press(tab, css(tile_selector(ground, gear)))
    :species(picked) => pointer.press(tab, role(:tab, picked.label))
    :obstacle => pointer.press(tab, css("#obstacle button:first-of-type"))
    :lease(kg) => enter(tab, "Lease in kilograms", "{kg}")
    :ready_made(number) => pointer.press(tab, css("#ladder li:nth-child({number}) button"))
    :hint => pointer.press(tab, css("#hint button"))
    :drop_lease(species) =>
      pointer.press(tab, css(".choice[aria-label$=' of {species.name} leased']"))
    :start_over => pointer.press(tab, "Start over")
    :days(ground, gear, days) => enter(tab, "Days of {gear.label} at {ground.label}", "{days}")
    :suggest(may_lease) =>
      pointer.press(tab, if may_lease { "Suggest a plan and leases" } else { "Suggest a plan" })
    :lease_lack => pointer.press(tab, css("#lack button"))
    :drop_plan => pointer.press(tab, css(".choice[aria-label$=' planned']"))
    :revise(species, kg) => enter(tab, "Allowance of {species.name}", "{kg}")
    :drop_revision(species) =>
      pointer.press(tab, css(".choice[aria-label^='Remove {species.label} revised']"))
  }
}
