import test_tabs { BrowserTab, css, open_tab, role }
import ../rules/trips { Gear, Ground }

with test_tabs

fn choose_one_of_everything(tab: BrowserTab) {
  tab.type("Lease of cod", "5000")
  for choice in ["Long Hole", "The Edge", "Seine"] { tab.click(choice) }
  tab.type("Shallowest band", "160")
  tab.type("Deepest band", "200")
  tab.type("First month", "6")
}

test "every choice has a chip, which undoes that choice alone" {
  tab = open_tab("/")
  choose_one_of_everything(tab)
  var chips: List<Text> = [
    "Long Hole",
    "The Edge",
    "Seine",
    "160–219 m",
    "June to August",
    "5,000 kg of cod leased",
  ]
  while not chips.is_empty() {
    expect tab.texts(css(".choice")) == chips
    tab.click("Remove {chips.remove(0)}")
  }

  expect tab.texts(css("#summary")) == ["Cod runs out first, leaving £698,493 uncaught"]
}

test "starting over clears the brushes and the leases" {
  tab = open_tab("/")
  expect tab.is_disabled("Start over")
  at_first = tab.screen()
  choose_one_of_everything(tab)
  expect tab.screen() != at_first
  tab.click("Start over")
  expect tab.screen() == at_first.replace("[Start over", "[Undo]\n[Start over")
}

test "the summary follows the brush, even to where nobody has fished" {
  tab = open_tab("/")
  tab.click("Long Hole")
  expect tab.texts(css("#summary")) == ["Hake runs out first, leaving £750,879 uncaught"]
  tab.type("Deepest band", "20")
  expect tab.texts(css("#summary")) == ["There's no catch to run forward"]
  expect tab.is_visible("Nothing runs out this way, so there's nothing to lease.")
}

fn expect_every_chip_in_sight(tab: BrowserTab) {
  row = tab.bounding_box(css("#choices"))
  for chip in tab.bounding_boxes(css(".choice")) {
    expect chip.x + chip.width <= row.x + row.width
    expect chip.y + chip.height <= row.y + row.height
  }
}

test "at 1440 px, the bar shows a gear and all of five leases" {
  tab = open_tab("/")
  tab.resize(1440, 900)
  for choice in ["Selective trawl", css("#ladder li:last-child button")] { tab.click(choice) }
  expect tab.count(css(".choice")) == 6
  expect_every_chip_in_sight(tab)
}

test "on a wide screen, the bar shows all the choices that there can be, and covers nothing that has the focus" {
  set_time_limit(120s)
  tab = open_tab("/")
  tab.resize(1440, 900)
  for ground in Ground.all { tab.click(ground.label) }
  for gear in Gear.all { tab.click(gear.label) }
  tab.type("Shallowest band", "100")
  tab.type("First month", "2")
  for species in Species.all {
    tab.click(role(:tab, species.label))
    tab.press_in("Lease of {species.name}", "end")
    tab.type("Allowance of {species.name}", "9999999")
  }

  tab.type("Days of Seine at Fair Bank", "100")
  expect tab.count(css(".choice")) == 25
  for width in [1440, 1060, 1920] {
    tab.resize(width, 900)
    expect_every_chip_in_sight(tab)

    tab.focus("Seine")
    tab.focus("Lease in kilograms")
    expect not tab.bounding_box("Lease in kilograms").overlaps(tab.bounding_box(css("aside")))
  }
}
