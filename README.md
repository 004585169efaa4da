# The Quota That Runs Out

A dashboard for a made-up fishing cooperative. Nets bring up six species together, so the first
allowance to run out ends the season for all of them. The page has 521 invented trips from January
to August, and asks how the fleet should fish for the rest of the year.

- **Brush a way of fishing.** Pick grounds on the sea chart and gear on the bars. Drag across the
  depths and months, or use their sliders. Escape gives up a drag.
- **See what stops the boats.** The catch mixture of those trips is run forward against what remains
  of each allowance. The page names the species that runs out, and values what's left uncaught.
- **Compare** every ground with every gear, and press a tile to brush that pair.
- **Lease** more of the species that runs out, with the slider or a ready-made lease.
- **Check** it against the books and the list of trips. The bar at the bottom undoes any choice.

It's written in Stet and has no server. Stet's pages are experimental, and this one has been tried
only in Chromium. These commands need Node 22.15 or later.

    stet run --watch    # serves it at http://127.0.0.1:8080
    stet test           # runs the tests
    stet prove          # proves the claims
    stet release        # writes the site to site/dist

The rules are in site/src/rules, which has no vars or views, and the views are in site/src/views.

## Open questions for the owner

SPEC.md doesn't settle these. Please answer the first before anyone plans a season on this page.

1. **Should projections stop at 31 December?** They run until an allowance is gone, so one that
   outlasts the year counts fish that there's no time to land. The projection and the leasing panel
   warn of that, but the bar at the bottom and the books don't. Such a tile also can't be starred,
   which can make the advice worse. Pick Selective trawl and the last ready-made lease, and the star
   moves to a tile that leaves £685,509, though carrying on until 31 December would leave about
   £263,000. The alternative is to stop at the year's end too, and then sometimes name no species.
2. **Should a reload keep the brush and the leases?** It starts over. They could be kept in the
   address, which would also let a plan be shared.
3. **Should any species be leasable by hand?** The slider is for the one that runs out with no
   leases. Once cod is leased and hake runs out first, hake comes only in a ready-made lease.

## The rules that it keeps

These are proved for any trips, allowances, brush and leases.

| Rule | Proved in |
|-|-|
| For each species, what all the trips landed and what remains add up to its allowance exactly. Books that are over an allowance are refused, and no others are. | season.stet |
| Filters never restore quota. Whatever is brushed, the landings of all trips, the projected catch and the uncaught fish add up to the allowance and the lease, in each species' row of the books. | forecast.stet, accounts.stet |
| A brush picks exactly the trips at its grounds, gear, depths and months, with both ends included. Each ring, bar and column adds up its own trips, with each species counted once, and no trip is in two bands of depth. | way.stet, slices.stet, species.stet |
| A trip that caught nothing still adds its days to a mixture and to the fleet's pace, and what a trip caught never decides whether it's brushed. | mixture.stet, calendar.stet, way.stet |
| A projection stops at the first exhausted species. That one is used up, none would have run out sooner, and the rest are caught in the mixture's proportions. There's a projection whenever the brushed trips landed anything. | projection.stet, forecast.stet |
| A projection names every species that runs out at that moment, and no other. | projection.stet, forecast.stet |
| Fishing at the mixture's rate for the days given breaks no allowance, and one more day would. | projection.stet, forecast.stet |
| A larger lease never shortens the season, or lowers the catch of any species or what the catch sells for. | forecast.stet |
| A lease's extra days, catch and value are the differences between the projections with it and without it. Its cost is for all of it. | leasing.stet |
| A lease counts as too late for any of its fish exactly when the boats' own allowances would outlast the year, and as in time when the boats would stop within it. | leasing.stet |
| The part of a lease that the boats could use catches as much as the whole, and has at most a kilogram of any species to spare. | leasing.stet |
| Each ready-made lease is on offer, and the boats could use all of it. It has more of the species that stopped the one before, and brings in no other. The last goes as far as the whole offer would, and there are none only if the offer unlocks nothing. | ladder.stet |
| The page's leases are never for more than is on offer, whatever is pressed or typed. Setting one species' lease changes no other. | leases.stet |
| Every ground and gear has a tile, with its own forecast. The starred one leaves the least of those that have five trips and fit in the year. | comparison.stet |
| The value or lease cost of one species is right to the nearest pound. A total is the sum of those, and so is within £3. | money.stet |
| The day that the boats stop follows from the fleet's pace, rounded down. In the chart of the year, each month starts at what was left then, and the past ends at what remains. The line ahead never falls below what's left uncaught, and one that outlasts the year falls by the year's share of the catch. | calendar.stet, timeline.stet |

### Where the proofs stop

- They cover calls that return, so they don't rule out a panic. One could come from a sum that's too
  large for 64 bits, or from appraising a lease for trips that caught nothing. That's checked at run
  time, as is that no weight is negative. The made-up books are over a million times too small to
  overflow.
- They end at the values in site/src/rules. No claim says that a view passes a rule the right
  arguments, or draws its answer. The limit on the leases is the one rule that covers the handlers.
- The prices, the allowances, the offer and the lengths of the months are taken as given.

### What's only tested

- all that the page prints and draws, and what its controls do
- the order of the tiles, which species gets the slider in a tie, and the names of dates
- that a ready-made lease gains money, which is tested for each single trip and depends on the prices

site/src/model has a slow, plain version of the rules, which shares the trips and prices with the
page and none of its sums. The rules are compared with it on small generated books. So are the page's
figures and the sizes of its marks, on random walks and on each screen whose figures a page test has
written out. The figures are also compared while a weight is being typed, and after each kind of
press that follows. To work such figures out again, give the steps and a part of a selector:

    stet eval site/src/model/page.tests 'worked_out([:ground(:long_hole), :lease(5000)], "#deal")'

Other page tests interrupt drags, type bad leases, reach each column's figures by keyboard, and click
at random while checking each row of the books.

## What was decided

- A projection supposes that every boat fishes in the brushed way from 1 September, at the average
  catch per day at sea of the brushed trips. Brushing months only chooses those trips.
- Days and kilograms are rounded down. Each species' value is rounded to the pound before it's added.
- Dates suppose that the fleet goes to sea as often as it has so far. A projection isn't cut short
  at 31 December, but the page warns when one would outlast the year, and says so when no lease could
  add to this year's catch.
- Species that run out at exactly the same moment are named together, and the one that's listed
  first gives the color and gets the lease slider. An allowance that's used up doesn't stop a way of
  fishing that never catches that species.
- A tile can't be starred if it has fewer than five trips, or would outlast the year.
- Leases are only tried out, and never change the books. They stay when the brush changes. One is
  paid for in full, and any of it that's unused counts as uncaught. Gains are before fuel and crew,
  and prices are fixed.
- A weight counts as it's typed. One outside the offer is moved to its nearest end. One that isn't a
  whole number, or doesn't fit in 64 bits, is refused, and the lease goes back to what it was.
- Nothing is saved, so a reload starts over.
- Figures are always printed in the English way, but a typed weight is read in the browser's
  language. In German or French, "5,000" is refused, and "5000" works.

## Stet's parts

The page uses the look, icons, tooltips, range_slider, and extra/data_table for both tables. Stet has
no part for charts, so those are drawn here. The grid of grounds and gear is one of them, and not a
data_table, since it's a heat map of buttons with nothing to sort or page. The sea chart doesn't pan
or zoom, so it has no use for extra/gestures.
