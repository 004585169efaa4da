import test_tabs { BrowserTab, css, open_tab }
import ../helpers { open_for }

with test_tabs

// Columns are counted from 1.
fn column(chart: Str, number: Int) -> Text { css(".by-{chart} .column:nth-child({number})") }

fn brushed_months(tab: BrowserTab) -> (Text, Text) {
  (tab.value("First month"), tab.value("Last month"))
}

test "the columns show the tonnes landed in each band and month" {
  tab = open_tab("/")
  expect tab.texts(css(".by-depth small"))
    == ["31", "48", "67", "94", "162", "201", "128", "162", "251", "146", "68", "105"]
  expect tab.texts(css(".by-month small"))
    == ["144", "186", "199", "197", "217", "185", "173", "160"]
  expect tab.attribute(css(".by-month .column:first-child .bar"), "style") == "height: 66.47%;"
}

test "each column is labeled with its own band or month" {
  tab = open_tab("/")
  expect tab.texts(css(".by-month .ticks span")).join(" ") == "Jan Feb Mar Apr May Jun Jul Aug"
  expect tab.attribute(column("depth", 1), "data-tip")
    == "0–19 m: 31,370 kg from 20 trips and 36 days at sea"
  expect tab.attribute(column("month", 8), "aria-label")
    == "August: 159,944 kg from 69 trips and 199 days at sea"
}

test "dragging across the depths, from right to left, projects those bands" {
  tab = open_tab("/")
  tab.drag(column("depth", 11), column("depth", 9))
  expect tab.count(css(".by-depth .picked")) == 3
  expect tab.texts(css("#verdict")) == ["Hake runs out first"]
  expect tab.texts(css("#figures dt + dd")) == ["£625,028", "£541,815", "276"]
  expect tab.texts(css(".by-month small")) == ["49", "76", "63", "86", "58", "49", "45", "39"]
}

test "a click picks one month, and a second click clears it" {
  tab = open_tab("/")
  tab.click(column("month", 8))
  expect brushed_months(tab) == ("8", "8")
  expect tab.texts(css("#figures dt + dd")) == ["£592,573", "£574,270", "360"]
  tab.click(column("month", 8))
  expect brushed_months(tab) == ("1", "8")
}

test "the slider brushes the same columns, with no pointer" {
  tab = open_tab("/")
  tab.type("First month", "6")
  expect tab.count(css(".by-month .picked")) == 3
  expect tab.texts(css("#figures dt + dd")) == ["£509,563", "£657,280", "361"]
}

test "a drag that leaves the chart stops at its last column" {
  tab = open_tab("/")
  tab.point_at(column("month", 6), 5.0, 50.0)
  tab.pointer_down()
  tab.point_at(column("month", 8), 60.0, 50.0)
  tab.pointer_up()
  tab.hover(column("month", 2))
  expect brushed_months(tab) == ("6", "8")
}

test "Escape gives up a drag, and brings back the brush from before it" {
  tab = open_tab("/")
  tab.click(column("month", 8))
  tab.hover(column("month", 2))
  tab.pointer_down()
  tab.hover(column("month", 4))
  expect brushed_months(tab) == ("2", "4")
  tab.press("escape")
  tab.hover(column("month", 5))
  tab.pointer_up()
  expect brushed_months(tab) == ("8", "8")
}

test "a touch that the browser takes over changes nothing, and the next one works" {
  tab = open_for(:finger, "/")
  tab.finger_down(column("month", 2), 10.0, 50.0)
  tab.finger_move(column("month", 5), 10.0, 50.0)
  expect brushed_months(tab) == ("2", "5")
  tab.cancel_touch()
  expect brushed_months(tab) == ("1", "8")
  tab.tap(column("month", 3))
  expect brushed_months(tab) == ("3", "3")
}

test "a right click brushes nothing" {
  tab = open_tab("/")
  tab.right_click(column("month", 3))
  expect brushed_months(tab) == ("1", "8")
}

test "a second finger doesn't disturb the first one's drag" {
  tab = open_for(:finger, "/")
  tab.finger_down(column("month", 2), 10.0, 50.0)
  tab.finger_move(column("month", 4), 10.0, 50.0)
  tab.finger_down(column("month", 8), 10.0, 50.0, finger: 2)
  tab.finger_up(finger: 2)
  tab.finger_up()
  expect brushed_months(tab) == ("2", "4")
}

test "a way that nobody has fished says so, and offers a way back" {
  tab = open_tab("/")
  tab.click("The Edge")
  tab.click(column("depth", 1))
  expect tab.texts(css("#nothing h2")) == ["Nobody has fished this way"]
  tab.click("Go back to the whole fleet")
  expect tab.texts(css("#verdict")) == ["Cod runs out first"]
}

test "a way that only ever caught nothing still shows its days at sea" {
  tab = open_tab("/")
  for choice in ["North Reef", "Seine", column("month", 4)] { tab.click(choice) }
  expect tab.texts(css("#nothing h2")) == ["The nets came up empty"]
  expect tab.has_text(css("#nothing"), "spent 3 days at sea")
}

test "a column's exact weight can be found with no pointer" {
  tab = open_tab("/")
  tab.press_in("First month", "end")
  expect tab.has_text(css("main"), "159,944 kg")
}

// A tooltip on a button also opens when the button has the focus.
test "all that a tooltip says can be read with only a keyboard" {
  set_time_limit(120s)
  tab = open_tab("/")
  tab.click("Seine")
  expect tab.count(css("[data-tip]:not(button, .column)")) == 0

  (chart, low, high) =
    each(("depth", "Shallowest band", "Deepest band"), ("month", "First month", "Last month"))
  tab.press_in(high, "home")
  for number in 1..=tab.count(css(".by-{chart} .column")) {
    tip = tab.attribute(column(chart, number), "data-tip") else panic("a column has a tooltip")
    (_, some(landings)) = tip.cut_text(": ") else panic("a tooltip begins with a name")
    expect tab.has_text(css("#projection"), landings)
    for thumb in [high, low] { tab.press_in(thumb, "right") }
  }
}
