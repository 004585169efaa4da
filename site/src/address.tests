import test_tabs { BrowserTab, css, open_tab, role }
import ./helpers {
  enter, open_sample_plan, plan_totals, planned_days, sample_plan, sample_plan_totals,
}

with test_tabs

const link = "/?ground=long_hole&gear=seine&months=5-8&cod=3000&hake=10000"

fn main_figures(tab: BrowserTab) -> List<Text> {
  tab.texts(css("#stop strong, #figures dd, #deal dd, .tile strong, #ledger td, .choice, #summary"))
}

test "a reload and another browser show the same choices and figures, until the page starts over" {
  set_time_limit(120s)
  tab = open_tab("/")
  for choice in ["Long Hole", "Seine"] { tab.click(choice) }
  tab.type("First month", "5")
  for (species, kilograms) in [("Cod", "3000"), ("Hake", "10000")] {
    tab.click(role(:tab, species))
    tab.type("Lease in kilograms", kilograms)
  }

  expect tab.texts(css("#summary")) == ["Hake runs out first, leaving £661,863 uncaught"]
  expect tab.texts(css("#stop strong, #deal .lead dt + dd")) == ["around 18 October", "£62,066"]
  expect tab.texts(css("#figures dt + dd"))[2] == "300"
  expect tab.address() == link

  shown = main_figures(tab)
  tab.reload()
  expect main_figures(tab) == shown
  expect main_figures(open_tab(link, browser: "board")) == shown

  tab.click("Start over")
  expect tab.address() == "/"
  tab.reload()
  expect tab.texts(css("#summary")) == ["Cod runs out first, leaving £698,493 uncaught"]
}

test "a damaged address keeps what makes sense, and can't set what remains or outdo the offer" {
  tab = open_tab(
    link.replace("long_hole", "atlantis").replace("3000", "999999")
      + each("", "&remaining=1&%zz=%ff#cod=1")
  )
  expect tab.texts(css(".choice"))
    == ["Seine", "May to August", "25,000 kg of cod leased", "10,000 kg of hake leased"]
  expect tab.texts(css("#ledger tbody td"))[..5]
    == ["Cod", "128,000", "110,471", "17,529", "25,000"]
  expect tab.address() == "/?gear=seine&months=5-8&cod=25000&hake=10000"
}

test "changes add nothing to the history, so Back goes to the address before" {
  tab = open_tab("/?gear=gillnet")
  tab.visit(each("/?gear=gillnet#notes", "/?cod=1"))
  for choice in ["Long Hole", "Start over", "Seine"] { tab.click(choice) }
  tab.back()
  expect tab.address() == "/?gear=gillnet"
  expect tab.texts(css(".choice")) == ["Gillnet"]
}

test "a change of address leaves the focus and the scroll where they were" {
  tab = open_tab("/")
  tab.type("Lease in kilograms", "50")
  before = tab.bounding_box("Lease in kilograms")
  tab.press("0")
  expect tab.address() == "/?cod=500"
  expect tab.is_focused("Lease in kilograms") and tab.bounding_box("Lease in kilograms") == before
}

test "a link's leases keep the panel on the species that it opens with" {
  tab = open_tab(link)
  tab.click("Remove Long Hole")
  expect tab.value("Lease of hake") == "10000"
}

test "a reload and another browser show the same sailing plan, until the page starts over" {
  set_time_limit(120s)
  tab = open_sample_plan()
  expect tab.address() == sample_plan
  tab.reload()
  for each_tab in [tab, open_tab(sample_plan, browser: "board")] {
    expect plan_totals(each_tab) == sample_plan_totals
    expect each_tab.value("Days of Gillnet at The Edge") == "100"
  }

  tab.click("Start over")
  expect tab.address() == "/" and tab.is_visible("No days are planned yet")
}

test "a damaged address can't give a gear more days than it has" {
  tab = open_tab(
    sample_plan
      .replace("seine_at_fair_bank=100", "seine_at_fair_bank=9999")
      .replace("edge=100", "edge=many")
  )
  expect planned_days(tab) == ["0", "100", "178", "0"]
  expect tab.address() == "/?selective_trawl_at_fair_bank=100&seine_at_fair_bank=178"

  tab.visit("/?seine_at_fair_bank=150&seine_at_sandwick_bay=150")
  expect tab.value("Days of Seine at Sandwick Bay") == "150"
  expect tab.value("Days of Seine at Fair Bank") == "28"
}

const revised_link = "/?cod_allowance=140000&hake_allowance=180000"

test "a reload and another browser show the same revisions, until the page starts over" {
  set_time_limit(120s)
  tab = open_tab("/")
  originals = main_figures(tab)
  enter(tab, "Allowance of cod", "140000")
  enter(tab, "Allowance of hake", "180000")
  expect tab.texts(css(".choice, #summary")) == [
    "Cod revised to 140,000 kg",
    "Hake revised to 180,000 kg",
    "Hake runs out first, leaving £886,795 uncaught",
  ]
  expect tab.address() == revised_link

  shown = main_figures(tab)
  tab.reload()
  expect main_figures(tab) == shown
  expect main_figures(open_tab(revised_link, browser: "board")) == shown

  tab.click("Start over")
  expect tab.address() == "/" and main_figures(tab) == originals
  expect tab.value("Allowance of hake") == "220000"
}

test "a damaged revision is ignored and the other is kept, until the bar removes it" {
  tab = open_tab(revised_link.replace("140000", "many"))
  expect tab.texts(css(".choice, #summary"))
    == ["Hake revised to 180,000 kg", "Hake runs out first, leaving £845,995 uncaught"]
  expect tab.address() == "/?hake_allowance=180000"

  (button, undo) = each(("Remove Hake revised to 180,000 kg", ""), ("Start over", "[Undo]\n"))
  tab.click(button)
  plain = open_tab("/", browser: "board").screen()
  expect tab.address() == "/" and tab.screen() == plain.replace("[Start over", "{undo}[Start over")
}
