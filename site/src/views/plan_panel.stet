import icons { Icon }
import ../rules/leases { Leases }
import ../rules/sailing_plan { SailingPlan, no_plan }
import ../rules/season { Season }
import ../rules/slices { by_pair }
import ../rules/way { Way }
import ./plan_days { PlanDays }
import ./plan_result { PlanResult }
import ./plan_suggestions { PlanSuggestions }

pub view PlanPanel(season: Season, way: Way, edit plan: SailingPlan, edit leases: Leases) {
  var suggestions_taken = 0
  live rates = by_pair(season.trips, way)

  <section class="panel full-width" id="plan" aria-label="Sailing plan">
    <header class="heading">
      <hgroup>
        <h2>"What would a sailing plan clear?"</h2>
        <p>
          "Give each gear its days on each ground. They fish at their tile's rate, at your depths and months."
        </p>
      </hgroup>
    </header>
    <PlanSuggestions
      season={season}
      rates={@rates}
      leases={@leases}
      on.find={
        (@plan, @leases) = (value.plan, value.leases)
        @suggestions_taken += 1
      }
    />
    <div class="halves">
      // A suggestion sets every pair's days, so the key clears any refusal.
      <PlanDays key={@suggestions_taken} rates={@rates} plan={edit @plan}/>
      if @plan == no_plan {
        <div class="empty" id="plan-invitation">
          <Icon name={icons.ship}/>
          <h3>"No days are planned yet"</h3>
          <p>"To start, type some days for any ground and gear, or have a plan suggested."</p>
        </div>
      } else {
        <PlanResult season={season} rates={@rates} plan={@plan} leases={edit @leases}/>
      }
    </div>
  </section>
}
