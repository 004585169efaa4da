import random
import test_tabs { css, role }
import ./helpers { open_on_phone, swipe }

with test_tabs

const lease_slider = "Lease of cod"
const month_slider = css(".by-month .thumbs")
const depth_slider = css(".by-depth .thumbs")

test "a swipe up from a slider scrolls the page, and changes nothing" {
  set_time_limit(120s)
  tab = open_on_phone("/?cod=3000")
  expect swipe(tab, each(lease_slider, month_slider, depth_slider), 0.7, up: 200.0) > 100.0
  expect tab.address() == "/?cod=3000"
  expect tab.texts(css("#summary")) == ["Cod runs out first, leaving £628,539 uncaught"]
}

test "a tap or a sideways drag still sets a slider" {
  set_time_limit(120s)
  tab = open_on_phone("/?cod=3000")
  _ = swipe(tab, month_slider, 0.7)
  expect tab.texts(css(".choice")) == ["January to June", "3,000 kg of cod leased"]
  expect tab.texts(css("#summary")) == ["Cod runs out first, leaving £678,923 uncaught"]
  _ = swipe(tab, month_slider, 0.7, right: -100.0)
  expect tab.address() == "/?months=1-3&cod=3000"

  _ = swipe(tab, lease_slider, 0.7)
  expect tab.value("Lease in kilograms") == "17800"
  _ = swipe(tab, lease_slider, 0.7, right: -100.0, up: 5.0)
  expect tab.value("Lease in kilograms") == "8700"
}

// Every slider, and one of each other kind of control that makes a choice.
const sliders: List<Text> = [
  "Shallowest band", "Deepest band", "First month", "Last month", "Lease of cod",
]

const other_controls: List<Text> = [
  "Long Hole",
  "Seine",
  css(".by-depth .plot"),
  css(".by-month .plot"),
  css("#hint button"),
  css(".tiles > :nth-child(10)"),
  role(:tab, "Hake"),
  "Lease in kilograms",
  css("#ladder li:first-child button"),
  "Suggest a plan and leases",
  "Days of Seine at Fair Bank",
  "Allowance of cod",
  css(".choice:first-child"),
]

const some_choices = "/?depths=40-199&months=2-7&cod=3000&seine_at_fair_bank=100"

// A swipe only scrolls if it's steeper than 45 degrees. Halfway along a chart is between two
// columns, so a slant takes the finger out of its first one.
test "no choice changes, even for a moment, in a swipe that scrolls from any control" {
  set_time_limit(120s)
  (slant, rise) = each((0.0, 80.0), (78.0, 80.0), (60.0, -80.0))
  var rng = random.new(slant.to_int_clamped(0, 80))
  tab = open_on_phone(some_choices)
  expect tab.count(css("[type=range]")) == sliders.size
  before = tab.screen()
  for target in sliders + other_controls {
    tab.hover(target)
    tab.scroll_by(target, 0.0, tab.bounding_box(target).y - 400.0)
    along = if target.contains(".plot") { 0.495 } else { 0.2 + 0.7 * rng.float() }

    // The finger has to stay on the screen, and the bar is at its foot.
    box = tab.bounding_box(target)
    right = if box.x + box.width * along < 250.0 { slant } else { -slant }
    up = if box.y > 700.0 { rise.abs() } else { rise }
    scrolled = always(
      () => tab.address() == some_choices,
      () => swipe(tab, target, along, right: right, up: up),
    )
    expect (target, scrolled * up > 0.0) == (target, true)
  }

  tab.hover(css("h1"))
  expect tab.screen() == before
}

test "a second finger that lands on a slider while the page scrolls changes nothing" {
  set_time_limit(120s)
  tab = open_on_phone(some_choices)
  slider = sliders[each(0..sliders.size)]
  tab.finger_down(slider, 10.0, 8.0)
  tab.finger_move(slider, 10.0, -50.0)
  tab.finger_down(slider, tab.bounding_box(slider).width * 0.7, 8.0, finger: 2)
  tab.finger_up(finger: 2)
  tab.finger_up()
  expect tab.address() == some_choices
}

test "a slider's drag that the browser takes over is given up, and the keys still work after it" {
  set_time_limit(120s)
  tab = open_on_phone("/?cod=3000")
  tab.finger_down("Lease of cod", 100.0, 8.0)
  tab.finger_move("Lease of cod", 200.0, 8.0)
  expect tab.address() != "/?cod=3000"
  tab.cancel_touch()
  expect tab.address() == "/?cod=3000"
  tab.press_in("Lease of cod", "right")
  expect tab.address() == "/?cod=3100"
}

test "a drag of the months that the browser takes over gives back both ends" {
  set_time_limit(120s)
  tab = open_on_phone("/?months=2-7")
  box = tab.bounding_box(month_slider)
  tab.finger_down(month_slider, box.width * 0.8, box.height / 2.0)
  tab.finger_move(month_slider, box.width * 0.8 - 100.0, box.height / 2.0)
  expect tab.address() == "/?months=2-4"
  tab.cancel_touch()
  expect tab.address() == "/?months=2-7"
}
