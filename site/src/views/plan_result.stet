import icons { Icon }
import ../rules/leases { Leases }
import ../rules/mixture { Mixture }
import ../rules/money { total_lease_cost, total_sale_value }
import ../rules/reckoning { Reckoning }
import ../rules/sailing_plan { SailingPlan }
import ../rules/species { Weights }
import ../rules/trips { Pair }
import ../words
import ./fish { Fish }
import ./plan_catch { PlanCatch }

pub view PlanResult(
  reckoning: Reckoning,
  whole_days: Int,
  rates: [(Pair, Mixture)],
  plan: SailingPlan,
  edit leases: Leases,
) {
  <div id="plan-result" tabindex="-1">
    <Ending reckoning={reckoning} whole_days={whole_days}/>
    for (pair, rate) in rates if rate.trips == 0 and plan.days(pair) > 0 key pair {
      <p class="uncounted warning">
        <Icon name={icons.triangle_alert}/>
        "{words.pair(pair)} doesn't count, since it has no trips at your depths and months. "
        "It keeps its {words.count(plan.days(pair), "day")}."
      </p>
    }
    if not reckoning.lacking.is_empty() {
      <Lack lacking={reckoning.lacking} leases={edit @leases}/>
    }
    <Figures reckoning={reckoning}/>
    <PlanCatch reckoning={reckoning}/>
  </div>
}

view Ending(reckoning: Reckoning, whole_days: Int) {
  live exhausted = reckoning.exhausted

  <header id="plan-ending" role="status">
    if @exhausted.first() is some(species) { <Fish species={species}/> }
    <hgroup>
      if reckoning.cut_short_on is some(day) {
        <h3>"{words.capitalized(words.ending(@exhausted))} {words.around(day)}"</h3>
        <p>
          "All the boats stop after {reckoning.days} of the plan's {words.count(whole_days, "day")}."
        </p>
      } else {
        <h3>"The plan finishes"</h3>
        <p>
          "It takes {words.count(reckoning.days, "day")}"
          if not @exhausted.is_empty() { ", and uses up the {words.names(@exhausted)} exactly" }
          "."
        </p>
      }
    </hgroup>
  </header>
}

view Lack(lacking: Weights, edit leases: Leases) {
  live enough = @leases.adding(lacking)

  <div id="lack">
    <p>
      "The plan lacks {words.leases(lacking)}."
      if @enough is none { " Not all of that is still on offer." }
    </p>
    if @enough is some(more) {
      <button class="primary" on.click={@leases = more}>
        "Lease it for {words.pounds(total_lease_cost(more.taken) - total_lease_cost(@leases.taken))}"
      </button>
    }
  </div>
}

view Figures(reckoning: Reckoning) {
  <dl class="figures" id="plan-figures">
    <div class="lead">
      <dt>"Profit"</dt>
      <dd class.danger={reckoning.profit() < 0}>{words.pounds(reckoning.profit())}</dd>
    </div>
    <div><dt>"Days fished"</dt><dd>"{reckoning.days}"</dd></div>
    <div><dt>"Value left"</dt><dd>{words.pounds(total_sale_value(reckoning.uncaught))}</dd></div>
    <div><dt>"Sales"</dt><dd>{words.pounds(reckoning.sales)}</dd></div>
    <div><dt>"Cost of days"</dt><dd>{words.pounds(reckoning.days_cost)}</dd></div>
    <div><dt>"Cost of leases"</dt><dd>{words.pounds(reckoning.lease_cost)}</dd></div>
  </dl>
}
