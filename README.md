# The Quota That Runs Out

This page helps the manager of a made-up fishing cooperative decide how to fish for the rest of the
year. The cooperative has an *allowance* for each of six species, which is the weight that it may
land in a year. Nets bring up the species together, so the first allowance to run out stops all the
boats. From 521 invented trips between January and August, the page works out which species that
will be, and what the fish left uncaught are worth.

- A **brush** is a choice of grounds, gear, depths and months, which you make on the charts. It
  picks out past trips. A *projection* supposes that every boat catches what they did in an average
  day at sea, from 1 September on.
- A **tile** is a square in the grid that compares each ground with each gear. It shows that
  square's projection, and pressing it brushes that ground and gear. The best tile has a star.
- A **lease** is extra allowance of one species, which is paid for by the kilogram.
- A **plan** gives some days at sea to each *pair*, which is one gear on one ground. You can type
  one, or have one suggested.
- The **books** are the table of allowances and landings. Typing over an allowance *revises* it.

## Running it

The page is written in Stet and has no server. These commands need Node 22.15 or later.

    stet run --watch    # serves it at http://127.0.0.1:8080
    stet test           # runs the tests, many of them in Chromium
    stet prove          # proves the claims
    stet release        # writes the site to site/dist

To find what stops the boats, and what would help:

1. Open http://127.0.0.1:8080/. The bar at the bottom says "Cod runs out first, leaving £698,493
   uncaught".
2. Press "Selective trawl" in the chart of gear. Now the bar says "Saithe runs out first, leaving
   £171,246 uncaught", and the page adds "Leasing 7,868 kg of saithe for £3,541 would unlock £46,014
   of fish."
3. Press "Try it". The bar says "Cod runs out first, leaving £134,673 uncaught". The address ends in
   `/?gear=selective_trawl&saithe=7868`, so you can share it.

## What is proved, and what is only tested

**The page's sums are proved.** Each [rule that must always hold](#rules-that-must-always-hold) is
proved for every input, unless it says otherwise. The proofs take the trips, prices, costs of a day,
original allowances, leases on offer and lengths of the months as given. They don't show that the
search for a suggestion ends. Nor do they rule out an error in place of an answer, which would come
of a negative weight, a lease valued for trips that caught nothing, or a sum too large for 64 bits.
The books are over a million times too small for such a sum.

**The rest is only tested.** That includes [the other rules](#the-other-rules), reading a number
that's typed or in the address, and all that the page prints, draws and does when it's pressed.

- A slow, plain model shares the page's trips and prices, and none of its sums. The rules are
  compared with it on small generated books. The page's figures and marks are compared with it on
  random walks, and on the screens in model/pinned.tests.
- Suggestions are compared with a profit that no plan can beat, at all 2,808 brushes of depth and
  month, and for 2,000 random sets of revisions.
- Other tests interrupt drags, type bad numbers, use only the keyboard, and click at random while
  they check the books.

Two things were only tried by hand. A suggestion took 0.05 s at one of the hardest brushes, and a
touch that stops a gliding page changed nothing.

## Rules that must always hold

Each group names the files in site/src/rules that prove it.

**The books** (season, accounts, allowances, money)

- For each species, what's landed and what remains add up to its allowance exactly. Books are
  refused if they're over an allowance, and only then.
- No brush or plan restores quota. A species' landings from all trips, its catch to come and its
  uncaught fish always add up to its allowance and lease.
- An allowance is never below what's landed or above twice its original. A revision changes no trip
  or landing, and with the originals back, the books are exactly the original books.
- Each species' value or lease cost is right to the nearest pound. A total is the sum of those, and
  so is right to within £3.

**The brush** (way, trips, slices, species, mixture)

- A brush picks exactly the trips at its grounds, gear, depths and months, with both ends of a range
  included. Each ring, bar and column adds up its own trips, and counts each species once. No trip
  is in two bands of depth.
- A trip that caught nothing is brushed like any other. Its days count toward the rate of catch and
  the fleet's pace.

**Projections** (projection, forecast, calendar, room, timeline, comparison, star)

- There's a projection whenever the brushed trips landed anything. It catches each species at their
  rate, rounded down, until the first runs out or the year ends. Fishing for its days breaks no
  allowance, with its lease. One more day would break one, or be in the next year.
- It names every species that runs out as the boats stop, and no other. It says that the year ends
  first only if none does.
- The days at sea that are left, and the date that the boats stop, follow from the fleet's pace so
  far, rounded down. No day or fish is counted after 31 December.
- In the chart of the year, a species' line has what was left at the start of each month. It then
  falls to what's left uncaught, on the day that the boats stop.
- Every ground and gear has a tile, which counts if it has a catch and at least five trips. The star
  goes to the one of those that leaves the least value uncaught, and never to one that would land
  nothing. The star is missing only if no tile that counts would land anything.

**Leases** (leases, leasing, ladder, forecast)

- No lease is for more than is on offer. A larger one never shortens a projection, or lowers its
  catch of any species or what that sells for.
- A lease's extra days, catch and value are the differences between the projections with it and
  without it. All of it is paid for, used or not. The part that the boats "could use" catches as
  much as the whole, with at most a kilogram of any species to spare.
- Each ready-made lease is the fewest whole kilograms that last until the boats next stop. It has
  more of the species that stopped the one before, may top up those that were already leased, and
  has no others.
- The last ready-made lease catches as much as the whole offer would, and none follows one that
  reaches the year's end. There are none only if the offer unlocks nothing.

**The plan** (sailing_plan, slices, reckoning, judge, suggestion)

- No gear is planned more days than it has left. If several pairs are set at once, as by an address,
  they take their days in the tiles' order until none are left.
- A pair fishes at the rate of its own trips at the brushed depths and months, whichever grounds and
  gear are brushed. It needs its days times that rate of each species, rounded down. A pair with no
  trips adds no days, cost or fish.
- A plan finishes if what remains, with the leases, covers all that its pairs need. Otherwise all
  the boats stop when the first species runs out, and only that share of the plan is sailed. That
  share of each catch, of the days and of the 122 days from 1 September is rounded down, and of the
  days' cost up. A plan names each species that it needs and leaves none of.
- A plan's profit is its sales, less the cost of its days and the whole cost of the leases.
- Leasing what a plan lacks lets it finish, with none of that to spare. It can be leased if all of
  it is still on offer, and only then.
- A suggested plan finishes, uses only pairs with at least five trips, and clears more than staying
  in port with any leases that it keeps. "Suggest a plan" keeps the leases, and "Suggest a plan and
  leases" takes the fewest kilograms that it needs. This is checked on every call, and a plan that
  fails is dropped.

**Choices** (leases, sailing_plan, allowances, choices, undo_offer)

- Setting one lease, one pair's days or one allowance changes no other. A number within its limits
  is taken as it is, and any other is moved to the nearest end.
- An address brushes exactly the grounds and gear that it names, and only depths and months that the
  sliders could have made. It gives no lease, planned days or revision that it doesn't name.
- Undoing a press gives back exactly the choices from before it. Two in a row are undone latest
  first, and a press that changed nothing isn't counted. Undo never loses a later change.

## The other rules

**Projections and leases**

- The fleet has 777 days at sea left. A species that runs out at exactly 777 days is still named.
- When several species run out together, the first that's listed gives the color. An allowance
  that's used up doesn't stop a way of fishing that never catches that species.
- A tile with a catch but too few trips is dashed. The page says so if no tile that counts would
  land anything, or if no lease would add to the catch.
- Leases are only tried out. They change no allowance, and stay when the brush changes. Their gains
  are at fixed prices, and before fuel and crew. With the original allowances, a ready-made lease
  gains money.
- The leasing panel shows one species. It follows the one that runs out with no leases, or cod if
  none does, until a species is chosen or there's any lease. It then stays until another is chosen
  or "Start over" is pressed. It also names what stops the boats now, with a button that goes to it.
- The whole page follows a revision, as if that had been the allowance all year. A revision costs
  nothing, and changes no lease, plan, offer or price. The books show the original beside it, and
  add a note whenever an allowance is just what's landed.
- The chart of the year is in shares of the allowances as revised. It goes up to 60%, or to 80% if a
  line needs that.

**The plan**

- Each gear's days left come from its own trips, as the fleet's do, so rounding leaves 775 in all.
  The otter trawl has 240 at £1,400 a day, the selective trawl 184 at £1,000, the seine 178 at £900
  and the gillnet 173 at £600.
- A pair with under five trips is marked. One with no trips keeps its days, which still count as
  planned for its gear and in the bar.
- A suggestion is found if any day pays, is within £5,000 of the best plan, and is the same each
  time. If none is found, the page says so and changes nothing.

**Typing and touch**

- A field's number is selected as it gets the focus, so typing replaces it. A number counts as it's
  typed. One that's out of range stays in the field until it's entered or left.
- Text that's blank, isn't a whole number or doesn't fit in 64 bits is refused, and the number goes
  back to the last that was entered. A message says so until that number is next set, or its field
  goes. A suggestion clears the messages of all the days. "Start over" and "Undo" clear every
  message.
- Figures are printed in the English way, but a typed number is read in the browser's language. In
  German or French, "5,000" is refused, and "5000" works.
- A swipe that scrolls the page changes no choice, even for a moment. So a finger on a slider or a
  chart counts only once it lifts, or has gone further sideways than up or down. A touch that only
  stops the page gliding isn't a tap.
- A drag is given up if the browser takes over the touch, or if Escape is pressed on a chart.

**The bar, Undo and the address**

- The bar lists your choices: the plan, the revisions, the brush and the leases, in that order.
  Pressing one removes it, and "Start over" removes them all, which gives the plain address.
- The bar offers "Undo" after a suggestion, "Start over" or removing the plan, for any number of
  those in a row. It also brings back the leasing panel's species, and unsorts the plan's catch.
- Any other change to the choices ends that offer, even if it's then changed back, and so does a
  reload. Choosing a species or sorting a table doesn't. There's no redo.
- The address holds every choice, so a reload or a link shows the same figures. It doesn't hold the
  leasing panel's species, or how tables are sorted and paged. A change replaces it, and adds
  nothing to the history. Its parts look like `ground=long_hole`, `gear=seine`, `depths=160-219`,
  `months=5-8`, `cod=3000`, `seine_at_fair_bank=100` and `cod_allowance=140000`.
- A part of an address that makes no sense is ignored, such as depths that aren't whole bands, or a
  range that's backwards or off its chart. The address is then rewritten to match the page.
- On a wide screen, the bar grows to show every choice. On a narrow one they scroll, and the plan's
  profit and whether it finishes stay in sight above its fields.
- From 320 to 1,500 px wide, nothing in the books is cut off. A heading wraps if it has to.

## Limits

- The page has been tried only in Chromium, with touch emulated. Stet's pages are experimental.
- The page can't show an allowance that's cut below what's landed, or the lease that would cover the
  overshoot. After such a cut, a lease would unlock less than the page says.
- With two allowances all but used up, a tiny ready-made lease can lose a pound, as it does on
  `/?cod_allowance=110471&haddock_allowance=520184`.
- The search stops within about £2,500 of the best plan, so a day added by hand can still gain a
  little.
- A refused entry also drops a number that was typed just before it and never entered, though the
  page was already showing that number's figures.
- In sorted books, rows move as allowances are typed, so Tab can skip a species.
- "Start over" is disabled while only the leasing panel's species is chosen, so it can't free that
  panel by itself.
- A tile's star can be cut off on a narrow phone, as it is at 320 px.
- A tile's label for screen readers doesn't say that it has the star, or too few trips.
- The bars and the keys' colors vanish in forced colors, and on paper without background graphics.
- On A4 paper, the chart of the year can be split between two pages.

## Finding your way in the code

All of it is in site/src.

- app.stet holds the choices, and views/ draws them. views/messages.stet says when each message
  goes.
- rules/ has the sums and their claims, with no vars or views.
- helpers.tests has what the page tests share.
- model/ has the plain model. It has no search, so it takes a suggestion's days from the rules. The
  model and the spec functions look like copies of the code on purpose, so keep them apart from it.

To have the model work out a screen's figures for a test, give it the steps and part of a selector:

    stet eval site/src/model/page.tests 'worked_out([:ground(:long_hole), :lease(5000)], "#deal")'

The page uses Stet's look, icons, tooltips, tabs, range_slider, extra/undo, and extra/data_table for
all three tables. Stet has no part for charts, so those are drawn here. These parts were left out:

- "Undo" isn't a toast, since it belongs in the bar and mustn't go away by itself.
- The tiles aren't a data_table, since they're buttons with nothing to sort or page.
- The sea chart doesn't pan or zoom, so it has no use for extra/gestures.
- Days and allowances are plain fields, since data_table's grid keeps an edit only on Enter or Tab.
  A phone also couldn't show the grid's five columns with a gear's days left beside the field.