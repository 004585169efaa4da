import test_tabs { BrowserTab, css, open_tab }

with test_tabs

fn rows(tab: BrowserTab) -> List<Text> {
  tab.texts(css("#trips tbody td")).chunks(13).map(row => row.join(" | "))
}

test "the log begins with the latest trip" {
  tab = open_tab("/")
  expect tab.texts(css("#trips h2")) == ["The 521 trips that you've brushed"]
  expect rows(tab)[0]
    == "31 Aug | Northern Dawn | North Reef | Otter trawl | 135 | 4 | 5,104 | 259 | 1,971 | 81 | 1,746 | 790 | 257"
}

test "the log has only the brushed trips, and lists those that caught nothing" {
  tab = open_tab("/")
  tab.click("The Ridges")
  tab.click("Seine")
  expect tab.texts(css("#trips h2")) == ["The 12 trips that you've brushed"]
  expect rows(tab)[4]
    == "29 Apr | Two Sisters | The Ridges | Seine | 98 | 3 | Nothing | 0 | 0 | 0 | 0 | 0 | 0"
}

test "a brush that shortens the log doesn't leave it on a page that's gone" {
  tab = open_tab("/")
  for _ in 0..3 { tab.click("Next page") }
  for choice in ["North Reef", "Seine", css(".by-month .column:nth-child(4)")] { tab.click(choice) }
  expect rows(tab)
    == ["25 Apr | Harvest Moon | North Reef | Seine | 135 | 3 | Nothing | 0 | 0 | 0 | 0 | 0 | 0"]
}

test "the log can go back to the number of rows that it began with" {
  tab = open_tab("/")
  at_first = tab.value("Rows per page")
  tab.type("Rows per page", "25")
  expect tab.texts(css("#trips option")).has(at_first)
}
