import icons { Icon }
import ../rules/judge { Suggestion }
import ../rules/leases { Leases }
import ../rules/reckoning { needs_of, reckon }
import ../rules/sailing_plan { SailingPlan, no_plan }
import ../rules/season { Season }
import ../rules/slices { by_pair }
import ../rules/way { Way }
import ../words
import ./plan_days { PlanDays }
import ./plan_result { PlanResult }
import ./plan_suggestions { PlanSuggestions }

pub view PlanPanel(
  season: Season,
  way: Way,
  edit plan: SailingPlan,
  edit leases: Leases,
  on.suggest: Suggestion,
) {
  live rates = by_pair(season.trips, way)
  live needs = needs_of(@plan, @rates)
  live reckoning = reckon(season, @needs, @leases.taken)

  <section class="panel full-width" id="plan" aria-label="Sailing plan">
    <header class="heading">
      <hgroup>
        <h2>"What would a sailing plan clear?"</h2>
        <p>
          "Give each gear its days on each ground. They fish at their tile's rate, at your depths and months."
        </p>
      </hgroup>
    </header>
    <PlanSuggestions season={season} rates={@rates} leases={@leases} on.find={on.suggest(value)}/>
    <div class="halves">
      <div>
        <p id="plan-gist">
          if @plan == no_plan {
            "Type some days to start."
          } else {
            if @reckoning.cut_short_on is none { "Finishes" } else { "Cut short" }
            ", with a profit of "
            <strong>{words.pounds(@reckoning.profit())}</strong>
          }
        </p>
        <PlanDays rates={@rates} plan={edit @plan}/>
      </div>
      if @plan == no_plan {
        <div class="empty" id="plan-invitation">
          <Icon name={icons.ship}/>
          <h3>"No days are planned yet"</h3>
          <p>"To start, type some days for any ground and gear, or have a plan suggested."</p>
        </div>
      } else {
        <PlanResult
          reckoning={@reckoning}
          whole_days={@needs.days}
          rates={@rates}
          plan={@plan}
          leases={edit @leases}
        />
      }
    </div>
  </section>
}
