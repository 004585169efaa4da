import ../rules/judge { Suggestion }
import ../rules/leases { Leases }
import ../rules/mixture { Mixture }
import ../rules/season { Season }
import ../rules/suggestion { suggest }
import ../rules/trips { Pair }
import ./messages { FailedSearch }

pub view PlanSuggestions(
  season: Season,
  rates: [(Pair, Mixture)],
  leases: Leases,
  on.find: Suggestion,
) {
  task forget_old_search {
    restart on season.remaining, rates, leases

    messages.clear_search()
  }

  fn search(kept: Leases?) {
    found = suggest(season, rates, kept) else {
      messages.fail_search(if kept is none { :for_plan_and_leases } else { :for_plan })
      return
    }

    messages.clear_for_suggestion()
    on.find(found)
  }

  <div id="suggestions">
    <button on.click={search(leases)}>"Suggest a plan"</button>
    <button on.click={search(none)}>"Suggest a plan and leases"</button>
    <FailedSearch/>
  </div>
}
