// The messages that say that something didn't work: what they say, and when they go.
//
// - A field's message goes when its number is next set, by typing or by another control. It also
//   goes with its field, as the lease's does when the panel turns to another species.
// - A search's message goes when what it searched has changed.
// - A suggestion clears the search's message and those of the plan's days.
// - "Start over" and "Undo" clear them all.
import ../rules/allowances { original }
import ../rules/species { Species }
import ../rules/trips { Pair }

pub type Field = lease | days(Pair) | allowance(Species)

// A suggestion's search either keeps the leases or chooses those too.
pub type Search = for_plan | for_plan_and_leases

var refused = List<Field>()
var failed_search: Search? = none

pub fn is_refused(field: Field) -> Bool { @refused.has(field) }

pub fn refuse(field: Field) {
  if not is_refused(field) { @refused.push(field) }
}

pub fn clear_refusal(field: Field) { @refused.retain(other => other != field) }

pub fn fail_search(search: Search) { @failed_search = search }

pub fn clear_search() { @failed_search = none }

// A suggestion sets every pair's days, even those that it leaves as they were.
pub fn clear_for_suggestion() {
  @refused.retain(field => field is not :days(_))
  clear_search()
}

pub fn clear_all() {
  @refused.clear()
  clear_search()
}

// Each caller of NumberField draws this with it, wherever its layout has room.
pub view Refusal(field: Field, ...p) {
  task start_with_none { clear_refusal(field) }

  if is_refused(field) { <p class="danger" role="alert" ...>{wording(field)}</p> }
}

fn wording(field: Field) -> Text {
  (what, unit, example) = match field {
    :lease => ("weight", "kilograms", 5000)
    :days(pair) => ("number for {pair.ground.label}", "days", 20)
    :allowance(species) => ("allowance", "kilograms", original(species))
  }

  "That {what} wasn't taken. Type whole {unit}, such as {example}."
}

pub view FailedSearch() {
  if @failed_search is some(search) {
    even = if search == :for_plan_and_leases { ", even with leases" } else { "" }
    <p class="warning" role="alert">
      "Found no days worth sailing at your depths and months{even}. Nothing was changed."
    </p>
  }
}
