import ../rules/leases { Leases, no_leases }
import ../rules/leasing { Deal }
import ../rules/season { Season }
import ../words

// Pressing a step takes its leases in place of any others, and pressing it again gives them up.
pub view LeaseLadder(season: Season, steps: [Deal], edit leases: Leases) {
  <div id="ladder">
    <h3>"Ready-made leases" <small>", each with its gain"</small></h3>
    if steps.is_empty() { <p class="muted">{words.no_use_leasing}</p> }
    <ol>
      for at, step in steps key at {
        is_taken = step.leased == @leases.taken
        <li>
          <button
            class="plain"
            aria-pressed={is_taken}
            on.click={@leases = if is_taken { no_leases } else { Leases(step.leased) }}
          >
            <span class="terms">"Lease {words.leases(step.leased)}"</span>
            <strong>{words.pounds(step.gain())}</strong>
            <small>
              "{words.count(step.extra_days, "more day")}, until "
              {words.ending(step.projection.exhausted)}
              if step.projection.stopped_by != :year_end {
                " {words.when(season, step.projection.days)}"
              }
            </small>
          </button>
        </li>
      }
    </ol>
  </div>
}
