import random
import test_tabs { BrowserTab, css, open_tab }
import ./figures { figures }
import ./marks { marks }
import ./plain { Choices }
import ./steps { after, perform, random_step }

with test_tabs

// The selector is on both sides so that a failure names it.
fn expect_figures(tab: BrowserTab, choices: Choices) {
  for (selector, texts) in figures(choices) {
    shown: List<Text> = tab.texts(css(selector)).map(text => text.trim())
    expect (selector, shown) == (selector, texts)
  }
}

fn expect_marks(tab: BrowserTab, choices: Choices) {
  for (selector, name, value) in marks(choices) {
    expect (selector, tab.attribute(css(selector), name)) == (selector, some(value))
  }
}

test "after each of many random steps, the page shows what the model works out" {
  set_time_limit(120s)
  var rng = random.new(each(1, 2, 3)), choices = Choices {}
  tab = open_tab("/")
  for _ in 0..25 {
    step = random_step(edit rng)
    choices = after(step, choices) else continue
    perform(tab, step)
    expect_figures(tab, choices)
  }

  expect_marks(tab, choices)
}
