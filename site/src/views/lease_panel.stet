import widgets/tabs
import ../rules/ladder { ladder }
import ../rules/leases { Leases }
import ../rules/leasing { Curve, Deal, appraise }
import ../rules/mixture { Mixture }
import ../rules/projection { project }
import ../rules/room { room_left }
import ../rules/season { Season }
import ../rules/species { Kg, Species, Weights }
import ../words
import ./fish { Fish }
import ./lease_chart { LeaseChart }
import ./lease_ladder { LeaseLadder }
import ./messages { Refusal }
import ./number_field { NumberField }
import ./sliders { Slider }

// Until a species is `chosen`, the panel shows the one that runs out.
pub view LeasePanel(
  season: Season,
  mixture: Mixture,
  on_offer: Weights,
  edit leases: Leases,
  edit chosen: Species?,
) {
  live room = room_left(season)
  live species = @chosen else (project(mixture, @room)?.exhausted.first() else Species.cod)

  // Once there's a lease, wherever it was set, the panel stops following the brush.
  task keep_species {
    run while not @leases.taken.is_empty()

    @chosen = @species
  }

  fn set_lease(kg: Int) {
    @chosen = @species
    @leases.choose(@species, kg)
  }

  <section class="panel" id="leasing" aria-label="Leasing">
    if not mixture.landed.is_empty() {
      offer = on_offer.kg(@species)
      curve = leasing.curve(mixture, @room, @leases.taken, @species, offer)
      deal = appraise(mixture, @room, @leases.taken)
      <header class="heading"><h2>"What would leasing more {@species.name} unlock?"</h2></header>
      <tabs.Tabs
        id="lease"
        class="species"
        aria-label="Species to lease"
        items={Species.all}
        selected={@species}
        on.select={@chosen = value}
        // The tabs don't report a click on the one that's selected, but that's a choice too.
        on.pointerup={@chosen = @species}
      >
        view label(tab) { <Fish species={tab}/>{tab.label} }
      </tabs.Tabs>
      <tabs.Panel id="lease" class="by-hand">
        <p id="offer">{describe_offer(@species, curve)}</p>
        <LeaseChart species={@species} curve={curve} chosen={deal}/>
        <Amount
          key={@species}
          species={@species}
          kg={@leases.taken.kg(@species)}
          offer={offer}
          on.choose={set_lease(value)}
        />
      </tabs.Panel>
      <Obstacle exhausted={deal.projection.exhausted} shown={@species} on.choose={@chosen = value}/>
      <Figures deal={deal}/>
      <LeaseLadder season={season} steps={ladder(mixture, @room, on_offer)} leases={edit @leases}/>
    } else {
      <header class="heading"><h2>"What would leasing unlock?"</h2></header>
      <p class="empty">"Nothing runs out this way, so there's nothing to lease."</p>
    }
  </section>
}

fn describe_offer(species: Species, curve: Curve) -> Text {
  offer = words.kg(curve.whole_offer.leased.kg(species))
  terms = "{offer} is on offer at {words.price(species.lease_pence)} a kilogram."
  next = curve.whole_offer.projection.exhausted
  if next == [species] {
    return "{terms} Even with all of it, {species.name} still runs out first."
  }

  useful = words.kg(curve.useful.leased.kg(species))
  end = if next.is_empty() { "the year ends" } else { "{words.with_verb(next, "stop")} them" }
  "{terms} The boats could use {useful} before {end}."
}

// What stops the boats with the leases as they are, and the way to lease more of it.
view Obstacle(exhausted: [Species], shown: Species, on.choose: Species) {
  <div id="obstacle" tabindex="-1">
    <p>
      if exhausted.is_empty() {
        "The year ends before any species stops the boats."
      } else {
        "{words.capitalized(words.with_verb(exhausted, "stop"))} the boats now."
      }
    </p>
    for species in exhausted if species != shown {
      <button class="small" on.click={on.choose(species)}>"Go to {species.name}"</button>
    }
  </div>
}

view Amount(species: Species, kg: Kg, offer: Kg, on.choose: Int) {
  <div class="amount species-{species.name}">
    <Slider
      class="slider"
      label="Lease of {species.name}"
      chosen={kg}
      max={offer}
      step={100}
      on.choose={on.choose(value)}
    />
    <label>
      "Lease"
      <NumberField
        aria-label="Lease in kilograms"
        field={:lease}
        number={kg}
        most={offer}
        on.choose={on.choose(value)}
      />
      "kg of {species.name}"
    </label>
    <small>{words.kg(offer)}</small>
    <Refusal class="refusal" field={:lease}/>
  </div>
}

view Figures(deal: Deal) {
  <dl class="figures" id="deal">
    <div>
      <dt>"Extra landings"</dt>
      <dd>{words.pounds(deal.extra_value)}</dd>
      <dd>"{words.kg(deal.extra_catch.total())} in {words.count(deal.extra_days, "more day")}"</dd>
    </div>
    <div>
      <dt>"Cost of leases"</dt>
      <dd>{words.pounds(deal.cost)}</dd>
      <dd>"for {words.kg(deal.leased.total())} in all"</dd>
    </div>
    <div class="lead">
      <dt>"Gain"</dt>
      <dd class.danger={deal.gain() < 0}>{words.pounds(deal.gain())}</dd>
      <dd>"before fuel and crew"</dd>
    </div>
  </dl>
}
