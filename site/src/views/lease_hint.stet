import icons { Icon }
import ../rules/ladder { ladder }
import ../rules/leases { Leases, no_leases }
import ../rules/leasing { appraise }
import ../rules/mixture { Mixture }
import ../rules/season { Season }
import ../rules/species { Weights }
import ../words

// The short answer on leasing, for beside the projection. The leasing panel has the long one.
pub view LeaseHint(season: Season, mixture: Mixture, on_offer: Weights, edit leases: Leases) {
  live is_leasing = not @leases.taken.is_empty()
  live suggested = ladder(mixture, season.remaining, on_offer).first()?.leased
    else panic("some of every species is on offer, so a lease always gets further")
  live deal =
    appraise(mixture, season.remaining, if @is_leasing { @leases.taken } else { @suggested })

  <div id="hint">
    <Icon name={icons.lock_open}/>
    <p>
      if @is_leasing {
        "Your leases cost {words.pounds(@deal.cost)}, and unlock "
      } else {
        "Leasing {words.leases(@suggested)} for {words.pounds(@deal.cost)} would unlock "
      }
      <strong>{words.pounds(@deal.extra_value)}</strong>
      " of fish"
      match @deal.lateness(season) {
        :in_time => "."
        :partly_late => ", but too late for all of it to be landed."
        :all_late => ", but too late for any of it to be landed."
      }
    </p>
    <button
      class="small"
      class.primary={not @is_leasing}
      on.click={@leases = if @is_leasing { no_leases } else { Leases(@suggested) }}
    >
      if @is_leasing { "Drop them" } else { "Try it" }
    </button>
  </div>
}
