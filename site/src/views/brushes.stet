import ../rules/slices
import ../rules/trips { Trip }
import ../rules/way { Way }
import ./column_chart { ColumnChart }
import ./gear_chart { GearChart }
import ./marks { SpeciesKey }
import ./sea_chart { SeaChart }

pub view Brushes(trips: [Trip], edit way: Way) {
  <section class="panel" aria-label="Landings">
    <header class="heading">
      <hgroup>
        <h2>"Brush a way of fishing"</h2>
        <p>"Tonnes landed from January to August. The trips you pick set the catch mixture."</p>
      </hgroup>
      <SpeciesKey/>
    </header>
    <div class="picks">
      <SeaChart slices={slices.by_ground(trips, @way)} picked={edit @way.grounds}/>
      <GearChart slices={slices.by_gear(trips, @way)} picked={edit @way.gears}/>
    </div>
    <div class="ranges">
      <ColumnChart axis={:depth} slices={slices.by_depth(trips, @way)} brush={edit @way.depths}/>
      <ColumnChart axis={:month} slices={slices.by_month(trips, @way)} brush={edit @way.months}/>
    </div>
  </section>
}
