import test_tabs { css, open_tab }

with test_tabs

test "picking a ground projects its mixture, and picking it again lets it go" {
  tab = open_tab("/")
  tab.click("Long Hole")
  expect tab.attribute("Long Hole", "aria-pressed") == "true"
  expect tab.texts(css("#verdict")) == ["Hake runs out first"]
  expect tab.texts(css("#leftovers .amount"))
    == ["£35,370", "£345,170", "£125,276", "£133,542", "runs out", "£111,521"]
  tab.click("Long Hole")
  expect tab.texts(css("#verdict")) == ["Cod runs out first"]
}

test "several grounds can be fished together with one gear" {
  tab = open_tab("/")
  for choice in ["Long Hole", "Sandwick Bay", "Seine"] { tab.click(choice) }
  expect tab.texts(css("#verdict")) == ["Plaice runs out first"]
  expect tab.texts(css("#figures dt + dd")) == ["£797,229", "£369,614", "198"]
  expect tab.texts(css("#basis")) == [
    "Based on 110,996 kg from 44 trips and 116 days at sea, including 1 trip that caught nothing.",
  ]
}

test "the ground and gear charts follow each other's picks" {
  tab = open_tab("/")
  tab.click("Long Hole")
  tab.click("Seine")
  expect tab.texts(css("#gears small")) == ["141 t", "81 t", "59 t", "71 t"]
  expect tab.attribute(css("[aria-label=Seine] .bar"), "style") == "width: 42.02%;"
  expect tab.texts(css("#grounds small")) == ["52 t", "33 t", "56 t", "59 t", "68 t", "47 t"]
  expect tab.attribute(css("[aria-label='The Ridges'] .catch"), "style") == "width: 13.3cqw;"
}

test "rings and bars are divided by species" {
  tab = open_tab("/")

  // Of Long Hole's 351,294 kg, 92,599 are hake, and 221,979 are species that come before it.
  hake = css("[aria-label='Long Hole'] .species-hake")
  expect tab.attribute(hake, "stroke-dasharray") == "26.36 100"
  expect tab.attribute(hake, "stroke-dashoffset") == "-63.19"
  expect tab.attribute(css("[aria-label=Seine] .species-plaice"), "style") == "flex-grow: 49174;"
}
