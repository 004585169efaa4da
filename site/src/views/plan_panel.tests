import test_tabs { css, open_tab }
import ../helpers { enter, open_sample_plan }

with test_tabs

test "on a phone, the plan's gist stays in sight of each field, and the fields stay where they are" {
  tab = open_sample_plan()
  tab.resize(340, 500)
  expect tab.texts(css("#plan-gist")) == ["Finishes, with a profit of £428,364"]
  for pair in [
    "Gillnet at The Edge",
    "Selective trawl at Sandwick Bay",
    "Otter trawl at The Ridges",
  ] {
    tab.focus("Days of {pair}")
    (gist, field) = (tab.bounding_box(css("#plan-gist")), tab.bounding_box("Days of {pair}"))
    expect gist.y >= 0.0 and gist.y + gist.height <= field.y
  }

  before = tab.bounding_boxes(css("#plan input"))
  enter(tab, "Days of Otter trawl at The Ridges", "50")
  expect tab.texts(css("#plan-gist")) == ["Cut short, with a profit of £381,506"]
  expect tab.bounding_boxes(css("#plan input")) == before
}

test "a plan that's cut short fits a phone, a tablet and a laptop" {
  tab = open_tab(
    "/?otter_trawl_at_north_reef=240&seine_at_fair_bank=178&gillnet_at_the_edge=173&cod=25000"
  )
  for width in [340, 810, 1060, 1440] {
    tab.resize(width, 800)
    for part in ["html", "#plan", "#plan-catch :has(> table)"] {
      expect (width, part, tab.overflows_horizontally(css(part))) == (width, part, false)
    }
  }
}
