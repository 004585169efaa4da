import test_tabs { BrowserTab, css, open_tab }
import ../helpers { enter, number_in, open_on_phone, open_sample_plan, plan_ending, plan_totals }

with test_tabs

// The allowance, any notes under it, what's landed and what remains.
fn in_the_books(tab: BrowserTab, species: Str) -> List<Text> {
  row = "#ledger tr:has(.species-{species})"
  tab.texts(css("{row} :is(.figure, p, td:nth-child(3), td:nth-child(4))"))
}

// What runs out and when, the value left uncaught, and the days at sea until then.
fn verdict(tab: BrowserTab) -> List<Text> {
  tab.texts(css("#verdict, #stop strong, #figures div:nth-child(odd) dt + dd"))
}

test "a larger allowance is no lease, and typing the original undoes it" {
  tab = open_tab("/")
  at_first = tab.screen()
  enter(tab, "Allowance of cod", "140000")
  expect in_the_books(tab, "cod") == ["140,000", "Originally 128,000", "110,471", "29,529"]
  expect verdict(tab) == ["Cod runs out first", "around 4 November", "£418,667", "413"]
  expect tab.texts(css(".choice")) == ["Cod revised to 140,000 kg"]
  expect tab.texts(css("#ladder li:first-child :is(.terms, strong)"))
    == ["Lease 4,575 kg of cod", "£108,947"]

  enter(tab, "Allowance of cod", "128000")
  expect tab.count(css(".choice")) == 0 and tab.address() == "/"
  expect verdict(tab)[2] == "£698,493" and tab.screen() == at_first
}

test "a lease makes up for a cut, and stays when the cut is removed" {
  tab = open_tab("/")
  enter(tab, "Allowance of cod", "120000")
  expect verdict(tab) == ["Cod runs out first", "around 21 September", "£885,045", "133"]
  tab.type("Lease in kilograms", "8000")
  expect verdict(tab) == ["Cod runs out first", "around 9 October", "£698,493", "245"]
  expect tab.texts(css("#deal dt + dd"))[1..] == ["£23,200", "£190,552"]

  tab.click("Remove Cod revised to 120,000 kg")
  expect tab.texts(css(".choice")) == ["8,000 kg of cod leased"]
  expect tab.value("Allowance of cod") == "128000"
}

test "a cut can change what runs out, and the star and the leasing panel follow" {
  tab = open_tab("/")
  enter(tab, "Allowance of hake", "180000")
  expect in_the_books(tab, "hake") == ["180,000", "Originally 220,000", "168,105", "11,895"]
  expect verdict(tab) == ["Hake runs out first", "around 18 September", "£845,995", "109"]
  expect tab.texts(css("#advice strong")) == ["★ All gear at Fair Bank"]
  expect tab.texts(css(".tile strong")).has("£404k ★")
  expect tab.texts(css("#leasing h2, #ladder li:first-child .terms"))
    == ["What would leasing more hake unlock?", "Lease 14,780 kg of hake"]
}

test "too much becomes twice the original, and what isn't a whole number is refused" {
  set_time_limit(120s)
  tab = open_tab("/")
  enter(tab, "Allowance of cod", "999999")
  expect tab.value("Allowance of cod") == "256000"
  doubled = verdict(tab)
  expect doubled[..3] == ["Hake runs out first", "around 14 November", "£690,851"]
  for typed in ["lots", "140000.5", "", "140 000", "99999999999999999999"] {
    tab.type("Allowance of cod", typed)
    expect verdict(tab) == doubled
    expect tab.texts(css("#ledger [role=alert]"))
      == ["That allowance wasn't taken. Type whole kilograms, such as 128000."]
  }

  tab.click("Seine")
  expect tab.value("Allowance of cod") == "256000" and tab.count(css("#ledger [role=alert]")) == 1
  if each(false, true) {
    enter(tab, "Allowance of cod", "140,000")
  } else {
    tab.click("Remove Cod revised to 256,000 kg")
  }

  expect tab.count(css("#ledger [role=alert]")) == 0
}

test "less than is already landed becomes just that, the books say so, and the boats stop at once" {
  tab = open_tab("/")
  enter(tab, "Allowance of cod", each("110470", "0", "-5"))
  expect tab.value("Allowance of cod") == "110471"
  expect in_the_books(tab, "cod") == [
    "110,471",
    "Originally 128,000",
    "It can't go below the 110,471 kg already landed.",
    "110,471",
    "0",
  ]

  // All of the other five is left, which is £1,166,843 less cod's £59,599.
  expect verdict(tab) == ["Cod runs out first", "around 1 September", "£1,107,244", "0"]
}

test "a plan keeps its days through a cut, and a suggestion fits what's left" {
  tab = open_sample_plan()
  enter(tab, "Allowance of haddock", "700000")
  expect tab.texts(css(".choice")) == ["300 days planned", "Haddock revised to 700,000 kg"]
  expect plan_ending(tab) == [
    "Haddock runs out around 14 December",
    "All the boats stop after 256 of the plan's 300 days.",
  ]
  expect tab.texts(css("#lack p")) == ["The plan lacks 30,833 kg of haddock."]
  expect plan_totals(tab)[0] == "£365,653"

  tab.click("Suggest a plan")
  expect plan_ending(tab)[0] == "The plan finishes"
  expect number_in(plan_totals(tab)[0]) >= 585_640
}

test "a search that found nothing is forgotten when an allowance is revised" {
  tab = open_tab("/?haddock_allowance=0")
  tab.click("Suggest a plan")
  expect tab.count(css("#suggestions p")) == 1
  enter(tab, "Allowance of haddock", "600000")
  expect tab.count(css("#suggestions p")) == 0
}

test "sorted books keep the focus in a field as its row moves, and their order on starting over" {
  tab = open_tab("/")
  tab.resize(1440, 900)
  tab.click(css("#ledger th:nth-child(2) button"))
  sorted = tab.texts(css("#ledger tbody td:first-child"))
  tab.type("Allowance of hake", "lots")
  tab.click("Allowance of cod")
  for key in ["2", "5", "0", "0", "0", "0", "backspace", "9"] { tab.press(key) }
  expect tab.texts(css(".choice")) == ["Cod revised to 250,009 kg"]
  expect tab.texts(css("#ledger tbody td:first-child")) != sorted

  expect tab.count(css("#ledger [role=alert]")) == 1
  tab.click("Start over")
  expect tab.count(css("#ledger [role=alert]")) == 0
  expect tab.texts(css("#ledger tbody td:first-child")) == sorted
}

test "a field suits a finger, stays put as a figure is typed over it, and the bar shows the revision" {
  set_time_limit(120s)
  tab = open_on_phone("/", width: each(340, 820, 1440), height: 700)
  tab.tap("Allowance of hake")
  field = tab.bounding_box("Allowance of hake")
  expect field.width >= 44.0 and field.height >= 44.0
  for key in ["1", "8", "0", "0", "0", "0"] {
    tab.press(key)
    now = tab.bounding_box("Allowance of hake")
    expect now.x == field.x and (now.y - field.y).abs() < 2.0
    expect not tab.overflows_horizontally(css("html"))
    expect not tab.overflows_horizontally(css("#ledger :has(> table)"))
  }

  (chip, row) =
    (tab.bounding_box("Remove Hake revised to 180,000 kg"), tab.bounding_box(css("#choices")))
  expect chip.x + chip.width <= row.x + row.width
}
