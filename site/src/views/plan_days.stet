import ../rules/mixture { Mixture }
import ../rules/sailing_plan { SailingPlan, days_left }
import ../rules/trips { Gear, Pair }
import ../words
import ./messages { Refusal }
import ./number_field { NumberField }

// The fields are grouped by gear, so that a phone shows a gear's days left above its keyboard.
pub view PlanDays(rates: [(Pair, Mixture)], edit plan: SailingPlan) {
  <div id="plan-days">
    for gear in Gear.all {
      planned = @plan.gear_days(gear)
      <div class="gear-days" role="group" aria-label="{gear.label}'s days">
        <header>
          <h3>{gear.label} <small>", {words.pounds(gear.day_pounds)} a day"</small></h3>
          <p class="planned"><strong>"{planned}"</strong> " of {days_left(gear)} days planned"</p>
        </header>
        <span class="used"><i style.width="{words.percent(planned, days_left(gear))}%"></i></span>
        <div class="fields">
          for (pair, rate) in rates if pair.gear == gear key pair {
            <PairDays
              pair={pair}
              rate={rate}
              days={@plan.days(pair)}
              most={@plan.most_days(pair)}
              on.choose={@plan.choose(pair, value)}
            />
          }
        </div>
      </div>
    }
  </div>
}

view PairDays(pair: Pair, rate: Mixture, days: Int, most: Int, on.choose: Int) {
  <label class.thin={rate.is_thin()} class.sailed={days > 0}>
    <span>{pair.ground.label}</span>
    <NumberField
      aria-label="Days of {words.pair(pair)}"
      aria-describedby="trips-{pair.gear.name}-{pair.ground.name}"
      field={:days(pair)}
      number={days}
      most={most}
      on.choose={on.choose(value)}
    />
    <small id="trips-{pair.gear.name}-{pair.ground.name}">
      if rate.trips == 0 { "No trips" } else if rate.is_thin() { "Too few trips" }
    </small>
  </label>
  <Refusal class="refusal" field={:days(pair)}/>
}
