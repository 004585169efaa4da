import ../rules/leasing { Curve, Deal }
import ../rules/species { Species }
import ../words { percent }

// Draws the extra landings and the cost against the kilograms of one species that are leased.
pub view LeaseChart(species: Species, curve: Curve, chosen: Deal) {
  live corners = [curve.without, curve.useful, curve.whole_offer]
  live most_kg = curve.whole_offer.leased.kg(species)
  live most_pounds = max(curve.whole_offer.extra_value, curve.whole_offer.cost)
  live landings = @corners.map(deal => {
    "{percent(deal.leased.kg(species), @most_kg)} {percent(deal.extra_value, @most_pounds)}"
  })

  live costs = @corners.map(deal => {
    "{percent(deal.leased.kg(species), @most_kg)} {percent(deal.cost, @most_pounds)}"
  })

  <figure id="lease-chart" class="species-{species.name}">
    <figcaption>
      <h3>"Pounds, by the kilograms leased"</h3>
      <span class="key">
        <span><i class="solid"></i>"extra landings of all species"</span>
        <span><i class="cost"></i>"cost"</span>
      </span>
    </figcaption>
    <div class="plot" role="img" aria-label="Extra landings and cost, by the kilograms leased">
      <span class="top">{words.thousands_of_pounds(@most_pounds)}</span>
      <span class="bottom">"£0"</span>
      if curve.useful.leased != curve.whole_offer.leased {
        <div class="unused" style.left="{percent(curve.useful.leased.kg(species), @most_kg)}%">
          <span>"Unused: {words.ending(curve.whole_offer.projection.exhausted)}"</span>
        </div>
      }
      <svg viewBox="0 0 100 100" preserveAspectRatio="none">
        <path class="gain" d="M{(@landings + @costs.reversed()).join("L")}Z"/>
        <path class="cost" d="M{@costs.join("L")}"/>
        <path class="landings" d="M{@landings.join("L")}"/>
      </svg>
      <div class="chosen" style.left="{percent(chosen.leased.kg(species), @most_kg)}%">
        <i class="cost" style.bottom="{percent(chosen.cost, @most_pounds)}%"></i>
        <i class="solid" style.bottom="{percent(chosen.extra_value, @most_pounds)}%"></i>
      </div>
    </div>
  </figure>
}
