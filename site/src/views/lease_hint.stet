import icons { Icon }
import ../rules/ladder { ladder }
import ../rules/leases { Leases, no_leases }
import ../rules/leasing { appraise }
import ../rules/mixture { Mixture }
import ../rules/room { room_left }
import ../rules/season { Season }
import ../rules/species { Weights }
import ../words

// The short answer on leasing, for beside the projection. The leasing panel has the long one.
pub view LeaseHint(season: Season, mixture: Mixture, on_offer: Weights, edit leases: Leases) {
  live is_leasing = not @leases.taken.is_empty()
  live deal = if @is_leasing {
    some(appraise(mixture, room_left(season), @leases.taken))
  } else {
    ladder(mixture, room_left(season), on_offer).first()
  }

  <div id="hint" tabindex="-1">
    <Icon name={icons.lock_open}/>
    if @deal is some(deal) {
      <p>
        if @is_leasing {
          "Your leases cost {words.pounds(deal.cost)}, and unlock "
        } else {
          "Leasing {words.leases(deal.leased)} for {words.pounds(deal.cost)} would unlock "
        }
        <strong>{words.pounds(deal.extra_value)}</strong>
        " of fish."
      </p>
      <button
        class="small"
        class.primary={not @is_leasing}
        on.click={@leases = if @is_leasing { no_leases } else { Leases(deal.leased) }}
      >
        if @is_leasing { "Drop them" } else { "Try it" }
      </button>
    } else {
      <p>{words.no_use_leasing}</p>
    }
  </div>
}
