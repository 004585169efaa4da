// model/pinned.tests lists the screens whose figures the page tests write out, for the model to
// check.
import test_tabs { css, open_tab }

with test_tabs

test "at first the page projects the whole fleet's mixture" {
  tab = open_tab("/")
  expect tab.texts(css("#verdict")) == ["Cod runs out first"]
  expect tab.texts(css("#stop")) == ["Fishing like this, the boats stop around 9 October."]
  expect tab.texts(css("#figures dd"))
    == ["£698,493", "390,487 kg", "£468,350", "232,054 kg", "245", "shared by all the boats"]
  expect tab.texts(css("#basis")) == [
    "Based on 1,462,459 kg from 521 trips and 1,548 days at sea, including 42 trips that caught nothing.",
  ]
}

test "README.md's example runs as it's shown" {
  tab = open_tab("/")
  expect tab.texts(css("#summary")) == ["Cod runs out first, leaving £698,493 uncaught"]
  tab.click("Selective trawl")
  expect tab.texts(css("#hint p, #summary")) == [
    "Leasing 7,868 kg of saithe for £3,541 would unlock £46,014 of fish.",
    "Saithe runs out first, leaving £171,246 uncaught",
  ]
  tab.click("Try it")
  expect tab.texts(css("#summary")) == ["Cod runs out first, leaving £134,673 uncaught"]
  expect tab.address() == "/?gear=selective_trawl&saithe=7868"
}

test "each species' bar is split into what's landed and what's left, on one scale" {
  tab = open_tab("/")
  expect tab.texts(css("#leftovers .amount"))
    == ["runs out", "£299,643", "£90,504", "£128,156", "£70,619", "£109,571"]

  // Haddock's £431,707 is the longest bar, and cod's is £59,599.
  expect tab.attribute(css("#leftovers .species-haddock .solid"), "style") == "width: 30.59%;"
  expect tab.attribute(css("#leftovers .species-haddock .hatched"), "style") == "width: 69.41%;"
  expect tab.attribute(css("#leftovers .species-cod .solid"), "style") == "width: 13.81%;"
}

test "the page fits a phone, a tablet and a laptop" {
  tab = open_tab("/")
  for choice in ["Seine", "Fair Bank", "The Edge", css("#ladder li:last-child button")] {
    tab.click(choice)
  }

  for width in [340, 768, 1060, 1440] {
    tab.resize(width, 800)
    expect not tab.overflows_horizontally(css("html"))
  }
}

test "the page still fits with every allowance used up, or every one doubled" {
  set_time_limit(120s)
  kg = each(0, 9_999_999)
  revisions =
    ["cod", "haddock", "plaice", "saithe", "hake", "monkfish"].map(name => "{name}_allowance={kg}")
  tab = open_tab("/?seine_at_fair_bank=1&{revisions.join("&")}")
  for width in [340, 810, 1060, 1440] {
    tab.resize(width, 800)
    for part in [
      "html",
      "#projection",
      "#leasing",
      "#plan",
      "#plan-catch :has(> table)",
      "#ledger :has(> table)",
    ] {
      expect (width, part, tab.overflows_horizontally(css(part))) == (width, part, false)
    }
  }
}
