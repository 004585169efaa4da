# The Quota That Runs Out

A dashboard for a made-up fishing cooperative. Nets bring up six species together, so the first
allowance to run out ends the season for all of them. The page has 521 invented trips from January
to August, and asks how the fleet should fish for the rest of the year.

- **Brush a way of fishing.** Pick grounds on the sea chart and gear on the bars. Drag across the
  depths and months, or use their sliders. Escape gives up a drag.
- **See what stops the boats.** The catch mixture of those trips is run forward against what remains
  of each allowance. The page names the species that runs out, or says that the year ends first, and
  values what's left uncaught.
- **Compare** every ground with every gear, and press a tile to brush that pair.
- **Lease** more of any species, by slider or typed weight, or take a ready-made lease.
- **Plan** each gear's days on each ground, or have a plan suggested, and see what it clears after
  fuel, crew and leases.
- **Revise** any allowance in the books, to see what the autumn's figures would do.
- **Check** it against the books and the list of trips. The bar at the bottom removes any choice.
- **Undo** a suggestion, starting over or removing the plan, in that bar.
- **Share** it. The address holds the brush, the leases, the plan and the revised allowances, so a
  reload or a link shows the same.

It's written in Stet and has no server. Stet's pages are experimental, and this one has been tried
only in Chromium. These commands need Node 22.15 or later.

    stet run --watch    # serves it at http://127.0.0.1:8080
    stet test           # runs the tests
    stet prove          # proves the claims
    stet release        # writes the site to site/dist

The rules are in site/src/rules, which has no vars or views, and the views are in site/src/views.

## A limit

An allowance can't go below what's already landed. A lower figure is moved up to that, and the books
say so. The page doesn't show an overshoot, or the lease that would cover one, so after a cut below
the landings a lease would unlock less than the page says.

## The rules that it keeps

The rules in these tables are proved, apart from the parts that say otherwise. The proofs are about
the page's sums. That the page uses the right sums and shows their answers is only tested, and
[Where the proofs stop](#where-the-proofs-stop) has the other gaps.

### The books and the brush

| Rule | Proved in |
|-|-|
| For each species, what's landed and what remains add up to its allowance exactly. Books are refused if they're over an allowance, and only then. | season.stet |
| Filters never restore quota. Whatever is brushed, each species' landings from all trips, projected catch and uncaught fish add up to its allowance and lease. | forecast.stet, accounts.stet |
| A brush picks exactly the trips at its grounds, gear, depths and months, with both ends of a range included. | way.stet |
| Each ring, bar and column adds up its own trips, and counts each species once. No trip is in two bands of depth. | way.stet, slices.stet, species.stet |
| A trip that caught nothing is brushed like any other. Its days count toward the rate of catch and the fleet's pace. | mixture.stet, calendar.stet, way.stet |
| Each species' value or lease cost is right to the nearest pound. A total is the sum of those, and so is right to within £3. | money.stet |

### Projections

| Rule | Proved in |
|-|-|
| There's a projection whenever the brushed trips landed anything. It stops when the first species runs out or the year ends, whichever is sooner. | projection.stet, forecast.stet |
| Until then, every species is caught at the brushed trips' rate, rounded down, and none beyond its allowance and lease. | projection.stet, forecast.stet |
| The days at sea left in the year are the whole days that fit by 31 December, at the fleet's pace so far. No projection counts a day or a fish after that. | calendar.stet, room.stet, forecast.stet |
| A projection names every species that runs out as the boats stop, and no other. It says that the year ends first only if none does. | projection.stet, forecast.stet |
| Fishing at that rate for the projection's days breaks no allowance. One more day would break one, or be in the next year. | projection.stet, forecast.stet |
| The date that a projection stops follows from its days and the fleet's pace, rounded down. | calendar.stet |
| In the chart of the year, a species' line has what was left at the start of each month so far. It then falls to what's left uncaught, on the day that the boats stop. | timeline.stet |
| Every ground and gear has a tile, with its own projection. A tile counts if it has a catch and at least five trips. The star goes to the one of those that leaves the least value uncaught, and never to one that would land nothing. There's only no star if no tile that counts would land anything. | comparison.stet |

### Leases

| Rule | Proved in |
|-|-|
| No lease is ever for more than is on offer. Setting one species' lease changes no other. | leases.stet |
| A larger lease never shortens a projection, or lowers its catch of any species or what that sells for. | forecast.stet |
| A lease's extra days, catch and value are the differences between the projections with it and without it. All of it is paid for, used or not. | leasing.stet |
| The part of a lease that the boats "could use" catches as much as the whole lease would, with at most a kilogram of any species to spare. | leasing.stet |
| Each ready-made lease is on offer, and is the fewest whole kilograms that last until the boats next stop. | ladder.stet |
| Each has more of the species that stopped the one before, and may top up those that were already leased. It has no others. None follows one that reaches the year's end. | ladder.stet |
| The last ready-made lease catches as much as the whole offer would. There are none only if the offer unlocks nothing. | ladder.stet |

### The plan

A *pair* is one gear on one ground.

| Rule | Proved in |
|-|-|
| No gear is ever planned more days than it has left. That each gear has the right number left is only tested. | sailing_plan.stet |
| Setting a pair's days changes no other pair's. Fewer than 0 become 0, and too many become what the gear's other pairs leave. If several pairs are set at once, they take their days in the tiles' order. | sailing_plan.stet |
| Each of the 24 pairs takes its rate of catch from its own trips at the brushed depths and months, whichever grounds and gear are brushed. | trips.stet, slices.stet |
| A pair needs its days times its rate of each species, rounded down, and a plan needs the sum of those. A pair with no trips adds no days, cost or fish. | reckoning.stet |
| A plan finishes if what remains, with the leases, covers all that it needs. If not, all the boats stop when the first species runs out, and its catch, days, cost and date are cut to that share of the plan. | reckoning.stet |
| A plan lands no fish after an allowance that it needs has run out, and it names each such species. Landings so far, its catch and what's left add up to each allowance and its lease. | reckoning.stet |
| A plan's profit is its sales, less the cost of its days and the whole cost of the leases. | reckoning.stet |
| Leasing what a plan lacks lets it finish, with none of that to spare. It can be leased if all of it is still on offer, and only then. | reckoning.stet, leases.stet |
| A suggested plan finishes, uses only pairs with at least five trips, and clears more than staying in port. It either keeps the leases or takes the fewest kilograms that it needs. This is checked on every call, and a plan that fails is dropped. That a good plan is found is only tested. | suggestion.stet |

### Revisions, links and Undo

| Rule | Proved in |
|-|-|
| An allowance is never below what's landed or above twice its original. A revision outside that is moved to the nearest end, and any other is taken as it is. Revising one changes no other. | allowances.stet |
| A revision changes no trip or landing, so every rule above still holds. With the originals back, the books are exactly the original books. | allowances.stet, season.stet |
| An address brushes exactly the grounds and gear that it names, and only depths and months that the sliders could have made. It gives no lease, planned days or revision that it doesn't name. | choices.stet |
| Undoing a press that changed the choices gives back exactly those from before it. Two in a row are undone latest first, and a press that changed nothing isn't counted. Which presses can be undone is only tested. | undo_offer.stet |
| Undo never replaces choices other than those that the latest press left, so it can't lose a later change. | undo_offer.stet |

### Where the proofs stop

- **Reading a number is only tested,** whether it's typed or in the address. The limits on leases,
  planned days and allowances are proved to hold whatever is pressed, typed or opened. But it isn't
  proved that the page takes the number that you gave, or that a link brings back your choices.
- **The page could still fail with an error,** in place of an answer. It would if a sum were too large
  for 64 bits, a weight were negative, or a lease were valued for trips that caught nothing. The
  made-up books are over a million times too small for such a sum.
- **The search for a suggestion** isn't proved to end.
- **Some figures are taken as given:** the trips, the prices, the costs of a day, the original
  allowances, the offer and the lengths of the months. They're built into the page, so no address can
  change them.

### What's only tested

- all that the page prints and draws, and what its controls do
- that an address reads back as the choices that wrote it, and which of its ranges, weights and days
  are ignored or moved
- the order of the tiles, which species the leasing panel shows, and the names of dates
- that the whole page follows a revision, that it leaves the leases and the plan alone, and that every
  figure comes back with the originals
- that every figure and the address come back with "Undo", however many presses there were
- that typing replaces a field's number, that a scroll changes no choice, and that nothing in the books
  is cut off
- that a ready-made lease gains money, which depends on the prices. It's tested for each single trip,
  with the original allowances. With two allowances all but used up, a tiny one can lose a pound.
- that the gears' days left are 240, 184, 178 and 173
- that a suggestion is found if any day pays, is within £5,000 of the best, and repeats. The first two
  are tested at all 2,808 brushes of depth and month, against a profit that no plan can beat. That's
  with no leases, with one random set of them, and with leases that it chooses. They're also
  tested for 2,000 random sets of revised allowances, and with little or none of each species left.

A suggestion's speed was only measured. At one of the hardest brushes, it took 0.05 s in Chromium. With
the plaice all but used up, it was no slower than on the plain address.

A touch that stops a gliding page was only tried by hand, since a test's page never glides.

site/src/model has a slow, plain version of the rules, which shares the trips and prices with the
page and none of its sums. It has no search, so it takes a suggestion's days from the rules. The
rules are compared with it on small generated books. So are the page's figures and the sizes of its
marks, on random walks and on each screen whose figures a page test has written out, apart from those of
the sailing plan and the revisions, which come from their tickets. The figures are also compared after
a reload, while a weight is being typed, and after each kind of press that follows. To work them out
again, give the steps and a part of a selector:

    stet eval site/src/model/page.tests 'worked_out([:ground(:long_hole), :lease(5000)], "#deal")'

Other page tests interrupt drags, type bad leases, reach each column's figures by keyboard, and click
at random while checking each row of the books.

## What was decided

- A projection supposes that every boat fishes in the brushed way from 1 September, at the average
  catch per day at sea of the brushed trips. Brushing months only chooses those trips.
- Days and kilograms are rounded down. Each species' value is rounded to the pound before it's added.
- Dates suppose that the fleet goes to sea as often as it has so far, which leaves 777 whole days at
  sea by 31 December. If the year ends first, each catch is 777 days at the brushed rate, the rest is
  left uncaught, and no species is named. One that runs out at exactly 777 days is still named.
- A ready-made lease that reaches the year's end is the last. If the cooperative's own allowances
  cover the 777 days there are none, and the page says that no lease would add to this year's catch.
- Species that run out at exactly the same moment are named together, and the one that's listed
  first gives the color. An allowance that's used up doesn't stop a way of fishing that never
  catches that species.
- Any tile that counts and would land a kilogram can be starred. If some count and none of them would
  land anything, the page says so.
- Leases are only tried out, and never change the books. They stay when the brush changes. One is
  paid for in full, and any of it that's unused counts as uncaught. Gains are before fuel and crew,
  and prices are fixed.
- The leasing panel is for one species at a time, and setting its lease leaves the other five alone.
  At first that's the species that runs out with no leases, or cod if none does. Once a species is
  chosen or there's a lease, even a ready-made one or one from a link, it stays until another is
  chosen or "Start over" is pressed. The panel also names what stops the boats now, with a button
  that goes to it.
- Every field's number is selected as it gets the focus, so that what's typed replaces it.
- A weight counts as it's typed. One outside the offer is moved to its nearest end. One that's blank,
  isn't a whole number or doesn't fit in 64 bits is refused, and the lease goes back to what it was.
  A message beside the field says so, until the lease is next set.
- A swipe that scrolls the page changes no choice, even for a moment. So a finger on a slider or a
  chart only counts once it lifts, or has gone further sideways than up or down. If the browser takes
  over a finger's drag, what it had changed goes back. A touch that only stops the page gliding isn't
  a tap.
- On a wide screen, the bar at the bottom grows to show every choice. On a narrow one, they scroll.
- The address looks like `/?ground=long_hole&gear=seine&depths=160-219&months=5-8&cod=3000`. A change
  replaces it, and adds nothing to the browser's history. "Start over" gives the plain address.
- The address doesn't hold the leasing panel's species, or how the tables are sorted and paged.
- In a damaged address, a part that makes no sense is ignored, and the rest is kept. That includes
  depths that aren't whole bands, and a range that's backwards or off its chart. A lease outside the
  offer is moved to its nearest end. The address is then rewritten to match the page.
- Figures are always printed in the English way, but a typed weight is read in the browser's
  language. In German or French, "5,000" is refused, and "5000" works.

### The sailing plan

- Each gear's days left are worked out as the fleet's are, from all of that gear's trips. The otter
  trawl has 240 at £1,400 a day, the selective trawl 184 at £1,000, the seine 178 at £900 and the
  gillnet 173 at £600. Each is rounded down, so together they're 775 and not 777.
- Days are typed as a lease is. A number below 0, or above what the gear's other pairs leave, counts
  at once as the nearest end, and the field changes to that when it's entered or left.
- A pair fishes at its tile's rate, and needs its days times that rate of each species, rounded down.
  One with under five trips is marked. One with no trips keeps its days, which count only as planned
  days, for its gear and in the bar at the bottom.
- A plan finishes if what remains, with the leases, covers every need. Otherwise all the boats stop
  together, at the share of the plan that the scarcest species covers. That share of each catch, of
  the days and of the 122 days from 1 September is rounded down, and of the days' cost up.
- The species that are named are those that the plan needs and leaves none of. One that it lacks may
  not be named, if another stops the boats sooner.
- One press leases all that a plan lacks, but only if all of it is still on offer.
- The profit is sales, less the days' cost and the whole cost of the leases.
- A suggestion uses only pairs with five trips, always finishes, and is within £5,000 of the best such
  plan. "Suggest a plan" keeps the leases, and "Suggest a plan and leases" takes the fewest kilograms
  that its plan needs. Days are worth sailing if they clear more than staying in port would, with any
  leases that are kept. If there are none, nothing changes.
- The search stops once no plan could beat its own by more than about £2,500, so a day added by hand
  can sometimes still gain a little.
- The plan is first in the bar at the bottom, and "Start over" clears it. On a narrow screen, whether
  it finishes and its profit stay in sight above the fields.
- In the address, a pair looks like `seine_at_fair_bank=100`. Days that make no sense are ignored. If
  a gear has too many, the grounds take theirs in the tiles' order until none are left.

### Revised allowances

- An allowance is typed in the books as a lease is, from what's already landed to twice its original.
  A number outside that counts at once as the nearest end, and the field changes to that when it's
  entered or left. A refused one goes back to the last that was entered.
- Whenever an allowance is just what's landed, a note under it says that it can't go lower.
- The whole page follows, as if that had been the allowance all year. A revision costs nothing, and
  changes no other allowance, lease, planned day, offer or price.
- The original is shown beside a revised allowance. Typing it brings it back, as do the revision's
  choice in the bar at the bottom and "Start over". Every figure is then as if it had never been
  revised.
- From 320 to 1,500 px wide, the books' figures, fields, headings and species each show whole. A
  heading wraps if it has to.
- The revisions come after the plan in that bar, and before the brush.
- The chart of the year is in shares of the revised allowances. It goes up to 80% if a line needs more
  than 60%.
- In the address, a revision looks like `cod_allowance=140000`. One that makes no sense is ignored,
  and one that's out of range is moved to the nearest end.

### Undo

- The bar at the bottom offers "Undo" after either suggestion, "Start over", or removing the plan
  there. It brings back the brush, leases, plan and revisions from just before that press.
- It also brings back the leasing panel's species, since that panel's figures depend on it. Choosing
  a species there, or sorting a table, doesn't end the offer.
- Such presses in a row are undone one at a time, latest first. One that changed no choice isn't
  counted.
- Any other change to the choices ends the offer, even if it's then changed back, and so does a
  reload. There's no redo.
- Like "Start over", it clears any message about a refused number.

## Stet's parts

The page uses the look, icons, tooltips, tabs, range_slider, extra/undo, and extra/data_table for all
three tables. "Undo" isn't a toast, since it belongs in the bar and mustn't go away by itself.

Stet has no part for charts, so those are drawn here. The grid of grounds and gear is one of them,
and not a data_table, since it's a heat map of buttons with nothing to sort or page. The sea chart
doesn't pan or zoom, so it has no use for extra/gestures.

The plan's days are plain fields, grouped by gear, and not extra/data_table's grid. That keeps an edit
only on Enter or Tab, where days count as they're typed, and a phone couldn't show its five columns
with a gear's days left beside the field. The allowances count as they're typed too, so they're the
same plain fields, in the cells of the books' table.
