import icons { Icon }
import ../rules/allowances { Allowances, original, originals }
import ../rules/forecast { Forecast }
import ../rules/leases { Leases }
import ../rules/money { total_sale_value }
import ../rules/sailing_plan { SailingPlan, no_plan }
import ../rules/species { Species }
import ../rules/way { Way, all_depths, all_months }
import ../words
import ./fish { Stopper }

// This stays in view wherever the page is scrolled to, so that a change is never made blind.
pub view SummaryBar(
  outlook: Forecast,
  edit way: Way,
  edit leases: Leases,
  plan: SailingPlan,
  edit allowances: Allowances,
  can_undo: Bool,
  on.remove_plan,
  on.undo,
  on.start_over,
) {
  live is_untouched =
    @way == Way {} and @leases.taken.is_empty() and plan == no_plan and @allowances == originals

  <aside aria-label="Your choices" tabindex="-1">
    <div id="choices">
      // The plan and the revisions are first so that a phone shows them without scrolling.
      if plan != no_plan {
        <Chip text="{words.count(plan.total_days(), "day")} planned" on.remove={on.remove_plan()}/>
      }
      for species in Species.all if @allowances.is_revised(species) {
        <Chip
          text="{species.label} revised to {words.kg(@allowances.kg(species))}"
          on.remove={@allowances.revise(species, original(species))}
        />
      }
      if @way == Way {} {
        <span class="everything">"The whole fleet, with nothing brushed"</span>
      }
      for ground in @way.grounds {
        <Chip text={ground.label} on.remove={@way.grounds.retain(other => other != ground)}/>
      }
      for gear in @way.gears {
        <Chip text={gear.label} on.remove={@way.gears.retain(other => other != gear)}/>
      }
      if @way.depths != all_depths {
        <Chip text={words.depths(@way.depths)} on.remove={@way.depths = all_depths}/>
      }
      if @way.months != all_months {
        <Chip text={words.months(@way.months)} on.remove={@way.months = all_months}/>
      }
      for species in Species.all if @leases.taken.kg(species) > 0 {
        <Chip
          text="{words.kg(@leases.taken.kg(species))} of {species.name} leased"
          on.remove={@leases.choose(species, 0)}
        />
      }
    </div>
    // Undo is beside the summary, so that when it goes, a second press doesn't land on a choice.
    <div class="outcome">
      <p role="status" id="summary">
        if outlook.projection is some(projection) {
          <Stopper limit={projection.stopped_by}/>
          <span>
            <strong>{words.headline(projection.exhausted)}</strong>
            ", leaving {words.pounds(total_sale_value(projection.uncaught))} uncaught"
          </span>
        } else {
          "There's no catch to run forward"
        }
      </p>
      if can_undo {
        <button class="plain undo" on.click={on.undo()}>"Undo"</button>
      }
    </div>
    <button class="plain restart" disabled={@is_untouched} on.click={on.start_over()}>
      "Start over"
    </button>
  </aside>
}

view Chip(text: Str, on.remove) {
  <button class="plain choice" aria-label="Remove {text}" on.click={on.remove()}>
    {text}
    <Icon name={icons.x}/>
  </button>
}
