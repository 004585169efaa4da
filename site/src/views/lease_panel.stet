import ../rules/ladder { ladder }
import ../rules/leases { Leases }
import ../rules/leasing { Curve, Deal, appraise }
import ../rules/mixture { Mixture }
import ../rules/projection { project }
import ../rules/room { room_left }
import ../rules/season { Season }
import ../rules/species { Kg, Species, Weights }
import ../words
import ./lease_chart { LeaseChart }
import ./lease_ladder { LeaseLadder }

pub view LeasePanel(season: Season, mixture: Mixture, on_offer: Weights, edit leases: Leases) {
  live room = room_left(season)

  <section class="panel" id="leasing" aria-label="Leasing">
    // The species is the one that runs out with no leases, so it doesn't change under the slider.
    if project(mixture, @room) is some(unaided) {
      species = unaided.exhausted.first() else Species.cod
      offer = on_offer.kg(species)
      curve = leasing.curve(mixture, @room, @leases.taken, species, offer)
      deal = appraise(mixture, @room, @leases.taken)
      <header class="heading">
        <hgroup>
          <h2>"What would leasing more {species.name} unlock?"</h2>
          <p id="offer">{describe_offer(species, curve)}</p>
        </hgroup>
      </header>
      <LeaseChart species={species} curve={curve} chosen={deal}/>
      <Amount
        key={species}
        species={species}
        kg={@leases.taken.kg(species)}
        offer={offer}
        on.choose={@leases.choose(species, value)}
      />
      <Figures deal={deal}/>
      <LeaseLadder season={season} steps={ladder(mixture, @room, on_offer)} leases={edit @leases}/>
    } else {
      <header class="heading"><h2>"What would leasing unlock?"</h2></header>
      <p class="empty">"Nothing runs out this way, so there's nothing to lease."</p>
    }
  </section>
}

fn describe_offer(species: Species, curve: Curve) -> Text {
  offer = words.kg(curve.whole_offer.leased.kg(species))
  terms = "{offer} is on offer at {words.price(species.lease_pence)} a kilogram."
  next = curve.whole_offer.projection.exhausted
  if next == [species] {
    return "{terms} Even with all of it, {species.name} still runs out first."
  }

  useful = words.kg(curve.useful.leased.kg(species))
  end = if next.is_empty() { "the year ends" } else { "{words.with_verb(next, "stop")} them" }
  "{terms} The boats could use {useful} before {end}."
}

// A weight counts as it's typed. If it waited for the field to be left, the press that left it
// would act on a page that the person hadn't seen.
view Amount(species: Species, kg: Kg, offer: Kg, on.choose: Int) {
  var typed = Int(kg)

  // A weight outside the offer stays in the field until it's entered, so that it can be corrected.
  task follow_other_controls {
    restart on kg

    if @typed.clamp(0, offer) != kg { @typed = kg }
  }

  <div class="amount species-{species.name}">
    <input
      type="range"
      aria-label="Lease of {species.name}"
      max={offer}
      step="100"
      value={Int(kg)}
      on.input={on.choose(value)}
    />
    <label>
      "Lease"
      <input
        inputmode="numeric"
        aria-label="Lease in kilograms"
        value={edit @typed}
        on.input={on.choose(@typed)}
        on.change={@typed = kg}
      />
      "kg of {species.name}"
    </label>
    <small>{words.kg(offer)}</small>
  </div>
}

view Figures(deal: Deal) {
  <dl class="figures" id="deal">
    <div>
      <dt>"Extra landings"</dt>
      <dd>{words.pounds(deal.extra_value)}</dd>
      <dd>"{words.kg(deal.extra_catch.total())} in {words.count(deal.extra_days, "more day")}"</dd>
    </div>
    <div>
      <dt>"Cost of leases"</dt>
      <dd>{words.pounds(deal.cost)}</dd>
      <dd>"for {words.kg(deal.leased.total())} in all"</dd>
    </div>
    <div class="lead">
      <dt>"Gain"</dt>
      <dd class.danger={deal.gain() < 0}>{words.pounds(deal.gain())}</dd>
      <dd>"before fuel and crew"</dd>
    </div>
  </dl>
}
