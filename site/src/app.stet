import router
import url
import widgets/tooltips
import ./rules/forecast { forecast }
import ./rules/made_up { books, on_offer }
import ./rules/choices { Choices }
import ./rules/way { Way }
import ./views/brushes { Brushes }
import ./views/comparison_grid { ComparisonGrid }
import ./views/lease_hint { LeaseHint }
import ./views/lease_panel { LeasePanel }
import ./views/ledger { Ledger }
import ./views/nothing_to_project { NothingToProject }
import ./views/plan_panel { PlanPanel }
import ./views/summary_bar { SummaryBar }
import ./views/trip_log { TripLog }
import ./views/verdict { Basis, Leftovers, Verdict }
import ./views/year_chart { YearChart }

fn choices_at(address: Str) -> Choices {
  (_, query) = address.cut('#').0.cut('?')
  Choices.from_params(url.parse_query(query else ""))
}

fn address_of(choices: Choices) -> Href {
  query = choices.query()
  Href.on_this_site(if query.is_empty() { "/" } else { "/?{query}" }) else panic("that's a path")
}

view Page() {
  var choices = choices_at(router.url)
  var fresh_starts = 0
  live season = @choices.allowances.season()
  live outlook = forecast(@season, @choices.way, leased: @choices.leases.taken)

  task keep_in_address {
    restart on @choices

    router.replace(address_of(@choices))
  }

  // The page adds nothing to the history, but a person can, by typing a fragment.
  task follow_back_and_forward {
    restart on router.url

    if router.arrival == :back_forward { @choices = choices_at(router.url) }
  }

  fn start_over() {
    @choices = Choices {}
    @fresh_starts += 1
  }

  <header class="masthead">
    <h1>"The Quota That Runs Out"</h1>
    <p>
      "Nets bring up several species together, so when one allowance is gone, every boat ties up. "
      "It's September at a made-up cooperative. Where, and with what gear, should it fish now?"
    </p>
  </header>
  <main>
    <Brushes trips={books.trips} way={edit @choices.way}/>
    <section class="panel" id="projection" aria-label="Projection">
      if @outlook.projection is some(projection) {
        <Verdict season={@season} outlook={@outlook} projection={projection}/>
        <YearChart season={@season} projection={projection}/>
        <Leftovers projection={projection}/>
        <LeaseHint
          season={@season}
          mixture={@outlook.mixture}
          on_offer={on_offer}
          leases={edit @choices.leases}
        />
        <Basis mixture={@outlook.mixture}/>
      } else {
        <NothingToProject mixture={@outlook.mixture} on.reset={@choices.way = Way {}}/>
      }
    </section>
    <ComparisonGrid season={@season} leased={@choices.leases.taken} way={edit @choices.way}/>
    // The key makes the panel forget its species when the page starts over.
    <LeasePanel
      key={@fresh_starts}
      season={@season}
      mixture={@outlook.mixture}
      on_offer={on_offer}
      leases={edit @choices.leases}
    />
    // This one's key clears its messages.
    <PlanPanel
      key={@fresh_starts}
      season={@season}
      way={@choices.way}
      plan={edit @choices.plan}
      leases={edit @choices.leases}
    />
    <Ledger
      season={@season}
      outlook={@outlook}
      allowances={edit @choices.allowances}
      fresh_starts={@fresh_starts}
    />
    <TripLog trips={@choices.way.brushed(books.trips)}/>
  </main>
  <SummaryBar
    outlook={@outlook}
    way={edit @choices.way}
    leases={edit @choices.leases}
    plan={edit @choices.plan}
    allowances={edit @choices.allowances}
    on.start_over={start_over()}
  />
  <tooltips.Tooltips/>
}
