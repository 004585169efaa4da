import router
import url
import widgets/tooltips
import ./rules/forecast { forecast }
import ./rules/made_up { books, on_offer }
import ./rules/choices { Choices }
import ./rules/sailing_plan { no_plan }
import ./rules/species { Species }
import ./rules/undo_offer { Snapshot, UndoOffer }
import ./rules/way { Way }
import ./views/brushes { Brushes }
import ./views/comparison_grid { ComparisonGrid }
import ./views/lease_hint { LeaseHint }
import ./views/lease_panel { LeasePanel }
import ./views/ledger { Ledger }
import ./views/messages
import ./views/nothing_to_project { NothingToProject }
import ./views/plan_catch
import ./views/plan_panel { PlanPanel }
import ./views/summary_bar { SummaryBar }
import ./views/trip_log { TripLog }
import ./views/verdict { Basis, Leftovers, Verdict }
import ./views/year_chart { YearChart }

fn choices_at(address: Str) -> Choices {
  (_, query) = address.cut('#').0.cut('?')
  Choices.from_params(url.parse_query(query else ""))
}

fn address_of(choices: Choices) -> Href {
  query = choices.query()
  Href.on_this_site(if query.is_empty() { "/" } else { "/?{query}" }) else panic("that's a path")
}

view Page() {
  var choices = choices_at(router.url)
  var lease_species: Species? = none
  var offer = UndoOffer()
  live snapshot = Snapshot { choices: @choices, lease_species: @lease_species }
  live season = @choices.allowances.season()
  live outlook = forecast(@season, @choices.way, leased: @choices.leases.taken)

  task keep_in_address {
    restart on @choices

    router.replace(address_of(@choices))
  }

  // The page adds nothing to the history, but a person can, by typing a fragment.
  task follow_back_and_forward {
    restart on router.url

    if router.arrival == :back_forward { @choices = choices_at(router.url) }
  }

  task end_offer_to_undo {
    restart on @choices

    @offer = @offer.seeing(@choices)
  }

  fn choose_undoably(choices: Choices) {
    @offer = @offer.after_press(@snapshot, choices)
    @choices = choices
  }

  fn start_over() {
    choose_undoably(Choices {})
    @lease_species = none
    messages.clear_all()
  }

  fn undo() {
    (rest, earlier) = @offer.undone(@snapshot)
    (@offer, @choices, @lease_species) = (rest, earlier.choices, earlier.lease_species)
    messages.clear_all()
    plan_catch.unsort()
  }

  <header class="masthead">
    <h1>"The Quota That Runs Out"</h1>
    <p>
      "Nets bring up several species together, so when one allowance is gone, every boat ties up. "
      "It's September at a made-up cooperative. Where, and with what gear, should it fish now?"
    </p>
  </header>
  <main>
    <Brushes trips={books.trips} way={edit @choices.way}/>
    <section class="panel" id="projection" aria-label="Projection">
      if @outlook.projection is some(projection) {
        <Verdict season={@season} outlook={@outlook} projection={projection}/>
        <YearChart season={@season} projection={projection}/>
        <Leftovers projection={projection}/>
        <LeaseHint
          season={@season}
          mixture={@outlook.mixture}
          on_offer={on_offer}
          leases={edit @choices.leases}
        />
        <Basis mixture={@outlook.mixture}/>
      } else {
        <NothingToProject mixture={@outlook.mixture} on.reset={@choices.way = Way {}}/>
      }
    </section>
    <ComparisonGrid season={@season} leased={@choices.leases.taken} way={edit @choices.way}/>
    <LeasePanel
      season={@season}
      mixture={@outlook.mixture}
      on_offer={on_offer}
      leases={edit @choices.leases}
      chosen={edit @lease_species}
    />
    <PlanPanel
      season={@season}
      way={@choices.way}
      plan={edit @choices.plan}
      leases={edit @choices.leases}
      on.suggest={choose_undoably(Choices { ..@choices, plan: value.plan, leases: value.leases })}
    />
    <Ledger season={@season} outlook={@outlook} allowances={edit @choices.allowances}/>
    <TripLog trips={@choices.way.brushed(books.trips)}/>
  </main>
  <SummaryBar
    outlook={@outlook}
    way={edit @choices.way}
    leases={edit @choices.leases}
    plan={@choices.plan}
    allowances={edit @choices.allowances}
    can_undo={@offer.is_open()}
    on.remove_plan={choose_undoably(Choices { ..@choices, plan: no_plan })}
    on.undo={undo()}
    on.start_over={start_over()}
  />
  <tooltips.Tooltips/>
}
