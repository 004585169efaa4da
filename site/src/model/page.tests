import random
import test_tabs { BrowserTab, css, open_tab }
import ../rules/species { Species }
import ./made_up_year { own, stop_with }
import ./plain { Choices }
import ./steps { after, perform, random_step }
import ../rules/made_up { books }

with test_tabs

fn expect_as_modeled(tab: BrowserTab, choices: Choices) {
  stop = stop_with(choices, choices.leased)
  for species in Species.all {
    (left, leased) = (own.kg(species), choices.leased.kg(species))
    caught = stop?.caught.kg(species) else 0
    row = [
      books.allowance.kg(species),
      plain.landed(books.trips, species),
      left,
      leased,
      caught,
      left + leased - caught,
    ]
    expect tab.texts(css("#ledger tbody tr:has(.species-{species.name}) td"))[1..]
      == row.map(kg => kg.with_commas())
  }
}

test "after each of many random steps, the page shows what the model works out" {
  set_time_limit(120s)
  var rng = random.new(each(1, 2, 3)), choices = Choices {}
  tab = open_tab("/")
  for _ in 0..25 {
    step = random_step(edit rng)
    choices = after(step, choices) else continue
    perform(tab, step)
    expect_as_modeled(tab, choices)
  }
}
