# The Quota That Runs Out

A dashboard for a made-up fishing cooperative. Nets bring up six species together, so the first
allowance to run out ends the season for all of them. The page has 521 invented trips from January
to August, and asks how the fleet should fish for the rest of the year.

- **Brush a way of fishing.** Pick grounds on the sea chart and gear on the bars. Drag across the
  depths and months, or use their sliders. Escape gives up a drag.
- **See what stops the boats.** The catch mixture of those trips is run forward against what remains
  of each allowance. The page names the species that runs out, and values what's left uncaught.
- **Compare** every ground with every gear, and press a tile to brush that pair.
- **Lease** more of the species that runs out, with the slider or a ready-made lease.
- **Check** it against the books and the list of trips. The bar at the bottom undoes any choice.

It's written in Stet and has no server. Stet's pages are experimental, and this one has been tried
only in Chromium. These commands need Node 22.15 or later.

    stet run --watch    # serves it at http://127.0.0.1:8080
    stet test           # runs the tests
    stet prove          # proves the claims
    stet release        # writes the site to site/dist

The rules are in site/src/rules, which has no vars or views, and the views are in site/src/views.

## The rules that it keeps

These are proved for any trips, allowances, brush and leases. The proofs cover calls that return,
so they don't rule out a panic, as from a sum that's too large for 64 bits.

| Rule | Proved in |
|-|-|
| For each species, what all the trips landed and what remains add up to its allowance exactly. Books that are over an allowance are refused, and no others are. | season.stet |
| Filters never restore quota. Whatever is brushed, the landings of all trips, the projected catch and the uncaught fish add up to the allowance and the lease. | forecast.stet |
| A projection stops at the first exhausted species. That one is used up, none would have run out sooner, and the rest are caught in the mixture's proportions. There's a projection whenever the brushed trips landed anything. | projection.stet, forecast.stet |
| Fishing at the mixture's rate for the days given breaks no allowance, and one more day would. | projection.stet, forecast.stet |
| A trip that caught nothing still adds its days to a mixture, and what a trip caught never decides whether it's brushed. | mixture.stet, way.stet |
| A lease never shortens the season or lowers what the catch sells for, and a ready-made lease is never for more than is on offer. | leasing.stet |
| The value or lease cost of a weight of one species is right to the nearest pound. | money.stet |

The rest is only tested:

- which trips a brush picks, apart from the rule above, and that the charts count each trip once
- the totals in pounds, the size of what a lease unlocks, and that a ready-made lease has at most a
  kilogram to spare
- the dates, and the figures on the tiles. The starred tile is proved to leave the least of those
  that count, but deciding which ones count is only tested
- all that the page draws, and its handlers. Page tests read back figures, tables, bars and lines,
  and compare them with answers from a separate program. They also interrupt drags, type bad
  leases, and click at random while checking the books

## What was decided

- A projection supposes that every boat fishes in the brushed way from 1 September, at the average
  catch per day at sea of the brushed trips. Brushing months only chooses those trips.
- Days and kilograms are rounded down. Each species' value is rounded to the pound before it's added.
- Dates suppose that the fleet goes to sea as often as it has so far. A projection isn't cut short
  at 31 December, but the page warns when one would outlast the year.
- Species that run out at exactly the same moment are named together. An allowance that's used up
  doesn't stop a way of fishing that never catches that species.
- A tile can't be starred if it has fewer than five trips, or would outlast the year.
- Leases are only tried out, and never change the books. They stay when the brush changes. One is
  paid for in full, and any of it that's unused counts as uncaught. A weight typed outside the offer
  is moved to its nearest end. Gains are before fuel and crew, and prices are fixed.
- Nothing is saved, so a reload starts over.

## Stet's parts

The page uses the look, icons, tooltips, range_slider, and extra/data_table for both tables. Stet has
no part for charts, so those are drawn here. The grid of grounds and gear is one of them, and not a
data_table, since it's a heat map of buttons with nothing to sort or page. The sea chart doesn't pan
or zoom, so it has no use for extra/gestures.
