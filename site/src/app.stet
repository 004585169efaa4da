import widgets/tooltips
import ./rules/forecast { forecast }
import ./rules/leases { no_leases }
import ./rules/made_up { books, on_offer }
import ./rules/way { Way }
import ./views/brushes { Brushes }
import ./views/comparison_grid { ComparisonGrid }
import ./views/lease_hint { LeaseHint }
import ./views/lease_panel { LeasePanel }
import ./views/ledger { Ledger }
import ./views/nothing_to_project { NothingToProject }
import ./views/summary_bar { SummaryBar }
import ./views/trip_log { TripLog }
import ./views/verdict { Basis, Leftovers, Verdict }
import ./views/year_chart { YearChart }

view Page() {
  var way = Way {}
  var leases = no_leases
  var fresh_starts = 0
  live outlook = forecast(books, @way, leased: @leases.taken)

  fn start_over() {
    @way = Way {}
    @leases = no_leases
    @fresh_starts += 1
  }

  <header class="masthead">
    <h1>"The Quota That Runs Out"</h1>
    <p>
      "Nets bring up several species together, so when one allowance is gone, every boat ties up. "
      "It's September at a made-up cooperative. Where, and with what gear, should it fish now?"
    </p>
  </header>
  <main>
    <Brushes trips={books.trips} way={edit @way}/>
    <section class="panel" id="projection" aria-label="Projection">
      if @outlook.projection is some(projection) {
        <Verdict season={books} outlook={@outlook} projection={projection}/>
        <YearChart season={books} projection={projection}/>
        <Leftovers projection={projection}/>
        <LeaseHint
          season={books}
          mixture={@outlook.mixture}
          on_offer={on_offer}
          leases={edit @leases}
        />
        <Basis mixture={@outlook.mixture}/>
      } else {
        <NothingToProject mixture={@outlook.mixture} on.reset={@way = Way {}}/>
      }
    </section>
    <ComparisonGrid season={books} leased={@leases.taken} way={edit @way}/>
    // The key makes the panel forget its species when the page starts over.
    <LeasePanel
      key={@fresh_starts}
      season={books}
      mixture={@outlook.mixture}
      on_offer={on_offer}
      leases={edit @leases}
    />
    <Ledger season={books} outlook={@outlook}/>
    <TripLog trips={@way.brushed(books.trips)}/>
  </main>
  <SummaryBar
    outlook={@outlook}
    way={edit @way}
    leases={edit @leases}
    on.start_over={start_over()}
  />
  <tooltips.Tooltips/>
}
