import ../rules/mixture { Mixture }
import ../rules/slices { heaviest }
import ../rules/trips { Gear }
import ../rules/way { toggled }
import ../words
import ./marks { Stack }

pub view GearChart(slices: [(Gear, Mixture)], edit picked: List<Gear>) {
  <figure id="gears">
    <figcaption><h3>"Gear"</h3><span class="key">"Pick any"</span></figcaption>
    <div class="gears" class.has-picks={not @picked.is_empty()} role="group" aria-label="Gear">
      for (gear, mixture) in slices key gear {
        <button
          class="plain gear"
          aria-label={gear.label}
          aria-pressed={@picked.has(gear)}
          data-tip="{gear.label}: {words.landings(mixture)}"
          on.click={@picked = toggled(@picked, gear, Gear.all)}
        >
          <span class="name">{gear.label}</span>
          <small>"{words.tonnes(mixture.landed.total())} t"</small>
          <span
            class="bar"
            style.width="{words.percent(mixture.landed.total(), heaviest(slices))}%"
          >
            <Stack landed={mixture.landed}/>
          </span>
        </button>
      }
    </div>
  </figure>
}
