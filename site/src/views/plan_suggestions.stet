import ../rules/leases { Leases }
import ../rules/mixture { Mixture }
import ../rules/season { Season }
import ../rules/suggestion { Suggestion, suggest }
import ../rules/trips { Pair }

pub view PlanSuggestions(
  season: Season,
  rates: [(Pair, Mixture)],
  leases: Leases,
  on.find: Suggestion,
) {
  var regret: Text? = none

  task forget_old_search {
    restart on season.remaining, rates, leases

    @regret = none
  }

  fn search(kept: Leases?) {
    found = suggest(season, rates, kept) else {
      even = if kept is none { ", even with leases" } else { "" }
      @regret = "Found no days worth sailing at your depths and months{even}. Nothing was changed."
      return
    }

    @regret = none
    on.find(found)
  }

  <div id="suggestions">
    <button on.click={search(leases)}>"Suggest a plan"</button>
    <button on.click={search(none)}>"Suggest a plan and leases"</button>
    if @regret is some(regret) { <p class="warning" role="alert">{regret}</p> }
  </div>
}
