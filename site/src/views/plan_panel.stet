import ../rules/sailing_plan { SailingPlan }
import ../rules/season { Season }
import ../rules/slices { by_pair }
import ../rules/way { Way }
import ./plan_days { PlanDays }

pub view PlanPanel(season: Season, way: Way, edit plan: SailingPlan) {
  live rates = by_pair(season.trips, way)

  <section class="panel full-width" id="plan" aria-label="Sailing plan">
    <header class="heading">
      <hgroup>
        <h2>"What would a sailing plan clear?"</h2>
        <p>
          "Give each gear its days on each ground. They fish at their tile's rate, at your depths and months."
        </p>
      </hgroup>
    </header>
    <PlanDays rates={@rates} plan={edit @plan}/>
  </section>
}
