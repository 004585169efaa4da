import router
import url
import widgets/tooltips
import ./rules/forecast { forecast }
import ./rules/made_up { books, on_offer }
import ./rules/plan { Plan }
import ./rules/way { Way }
import ./views/brushes { Brushes }
import ./views/comparison_grid { ComparisonGrid }
import ./views/lease_hint { LeaseHint }
import ./views/lease_panel { LeasePanel }
import ./views/ledger { Ledger }
import ./views/nothing_to_project { NothingToProject }
import ./views/summary_bar { SummaryBar }
import ./views/trip_log { TripLog }
import ./views/verdict { Basis, Leftovers, Verdict }
import ./views/year_chart { YearChart }

fn plan_at(address: Str) -> Plan {
  (_, query) = address.cut('#').0.cut('?')
  Plan.from_params(url.parse_query(query else ""))
}

fn address_of(plan: Plan) -> Href {
  query = plan.query()
  Href.on_this_site(if query.is_empty() { "/" } else { "/?{query}" }) else panic("that's a path")
}

view Page() {
  var plan = plan_at(router.url)
  var fresh_starts = 0
  live outlook = forecast(books, @plan.way, leased: @plan.leases.taken)

  task keep_in_address {
    restart on @plan

    router.replace(address_of(@plan))
  }

  // The page adds nothing to the history, but a person can, by typing a fragment.
  task follow_back_and_forward {
    restart on router.url

    if router.arrival == :back_forward { @plan = plan_at(router.url) }
  }

  fn start_over() {
    @plan = Plan {}
    @fresh_starts += 1
  }

  <header class="masthead">
    <h1>"The Quota That Runs Out"</h1>
    <p>
      "Nets bring up several species together, so when one allowance is gone, every boat ties up. "
      "It's September at a made-up cooperative. Where, and with what gear, should it fish now?"
    </p>
  </header>
  <main>
    <Brushes trips={books.trips} way={edit @plan.way}/>
    <section class="panel" id="projection" aria-label="Projection">
      if @outlook.projection is some(projection) {
        <Verdict season={books} outlook={@outlook} projection={projection}/>
        <YearChart season={books} projection={projection}/>
        <Leftovers projection={projection}/>
        <LeaseHint
          season={books}
          mixture={@outlook.mixture}
          on_offer={on_offer}
          leases={edit @plan.leases}
        />
        <Basis mixture={@outlook.mixture}/>
      } else {
        <NothingToProject mixture={@outlook.mixture} on.reset={@plan.way = Way {}}/>
      }
    </section>
    <ComparisonGrid season={books} leased={@plan.leases.taken} way={edit @plan.way}/>
    // The key makes the panel forget its species when the page starts over.
    <LeasePanel
      key={@fresh_starts}
      season={books}
      mixture={@outlook.mixture}
      on_offer={on_offer}
      leases={edit @plan.leases}
    />
    <Ledger season={books} outlook={@outlook}/>
    <TripLog trips={@plan.way.brushed(books.trips)}/>
  </main>
  <SummaryBar
    outlook={@outlook}
    way={edit @plan.way}
    leases={edit @plan.leases}
    on.start_over={start_over()}
  />
  <tooltips.Tooltips/>
}
