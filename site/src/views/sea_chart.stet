import ../rules/mixture { Mixture }
import ../rules/slices { heaviest }
import ../rules/trips { Ground }
import ../rules/way { toggled }
import ../words
import ./marks { Ring }

const widest_ring_percent = 19.0

// Where a ground's middle is, as percentages of the chart's width and height.
table position(ground: Ground) -> (Int, Int) {
  :sandwick_bay => (27, 66)
  :the_ridges   => (20, 24)
  :fair_bank    => (57, 78)
  :north_reef   => (52, 26)
  :long_hole    => (84, 66)
  :the_edge     => (84, 17)
}

pub view SeaChart(slices: [(Ground, Mixture)], edit picked: List<Ground>) {
  <figure id="grounds">
    <figcaption><h3>"Ground"</h3><span class="key">"Pick any"</span></figcaption>
    <div class="sea" class.has-picks={not @picked.is_empty()} role="group" aria-label="Ground">
      <Seabed/>
      for (ground, mixture) in slices key ground {
        (x, y) = position(ground)
        <button
          class="plain ground"
          style.left="{x}%"
          style.top="{y}%"
          aria-label={ground.label}
          aria-pressed={@picked.has(ground)}
          data-tip="{ground.label}: {words.landings(mixture)}"
          on.click={@picked = toggled(@picked, ground, Ground.all)}
        >
          <span class="catch" style.width="{ring_width(mixture, heaviest(slices))}cqw">
            <Ring landed={mixture.landed}/>
          </span>
          <span class="name">
            {ground.label} " " <small>"{words.tonnes(mixture.landed.total())} t"</small>
          </span>
        </button>
      }
    </div>
  </figure>
}

// A ring's area is in proportion to what was landed.
fn ring_width(mixture: Mixture, most_kg: Int) -> F64 {
  (widest_ring_percent * words.percent(mixture.landed.total(), most_kg).sqrt()).round() / 10.0
}

// The made-up coast, and the sea getting deeper away from it.
view Seabed() {
  <svg class="seabed" viewBox="0 0 400 280" preserveAspectRatio="none" aria-hidden="true">
    <path class="deeper" d="M0 22C30 40 22 96 70 122S160 130 172 178 160 250 186 280H400V0H0Z"/>
    <path class="deeper" d="M122 0C118 44 140 70 152 104S226 140 252 166 282 236 268 280H400V0Z"/>
    <path class="deeper" d="M236 0C258 30 246 72 268 104S300 150 296 186 330 262 400 258V0Z"/>
    <path class="deeper" d="M284 0C280 40 290 84 326 104S384 112 400 134V0Z"/>
    <path
      class="land"
      d="M0 96L12 104 10 118 24 126 36 146 58 150 66 162 50 168 40 184 46 204 38 222 52 246 72 258 100 260 118 268 124 280H0Z"
    />
    <path class="land" d="M70 140l9-3 8 6-4 7-10-2z"/>
    <circle class="harbour" cx="43" cy="196" r="3"/>
  </svg>
}
