// All that the sailing plan's panel should print and draw, worked out by the model.
import time
import ../rules/made_up { books }
import ../rules/species { Species }
import ../rules/trips { Gear, Ground }
import ./figures { Figures, only_if }
import ./made_up_year { gear_days_left, own }
import ./marks { Marks, sized }
import ./plain { PlainChoices, Sailed, cost, in_pounds, pair_trips, place, worth }
import ./steps { with_lack_leased }
import ./wording { listed, money, so_many }

fn gear_total(choices: PlainChoices, gear: Gear) -> Int {
  Ground.all.sum(ground => choices.planned[place(ground, gear)])
}

pub fn plan_figures(choices: PlainChoices) -> Figures {
  var marks = List<Text>(), uncounted = List<Text>(), counted_days = 0
  for gear in Gear.all {
    for ground in Ground.all {
      (trips, days) =
        (pair_trips(books.trips, choices, ground, gear).size, choices.planned[place(ground, gear)])
      if trips < 5 {
        marks.push(if trips == 0 { "No trips" } else { "Too few trips" })
      }

      if trips > 0 { counted_days += days }
      uncounted += only_if(
        trips == 0 and days > 0,
        "{gear.label} at {ground.label} doesn't count, since it has no trips at your depths and months. It keeps its {so_many(days, "day")}.",
      )
    }
  }

  is_empty = choices.planned.sum() == 0
  fields: Figures = [
    (
      ".planned",
      Gear.all.map(
        gear => "{gear_total(choices, gear)} of {gear_days_left[Int(gear)]} days planned"
      ),
    ),
    ("#plan .thin small", marks),
    (".uncounted", uncounted),
    ("#plan-invitation h3", only_if(is_empty, "No days are planned yet")),
  ]
  if is_empty { fields + [("#plan-result", [])] } else { fields + result(choices, counted_days) }
}

fn ending(sailed: Sailed, counted_days: Int) -> List<Text> {
  names = listed(sailed.run_out.map(species => species.name))
  after = sailed.stops_after else {
    exactly = if names.is_empty() { "" } else { ", and uses up the {names} exactly" }
    return ["The plan finishes", "It takes {so_many(sailed.days, "day")}{exactly}."]
  }

  date = time.Date.parse("2027-09-01")?.plus_days(after) else panic("that's a date")
  verb = if sailed.run_out.size == 1 { "runs" } else { "run" }
  [
    "{names[..1].upper_ascii()}{names[1..]} {verb} out around {date.day} {wording.months[date.month - 1]}",
    "All the boats stop after {sailed.days} of the plan's {so_many(counted_days, "day")}.",
  ]
}

fn lack(choices: PlainChoices, sailed: Sailed) -> List<Text> {
  if sailed.stops_after is none { return [] }
  lacks = "The plan lacks {wording.leases(sailed.lacking)}."
  enough = with_lack_leased(choices) else return ["{lacks} Not all of that is still on offer."]
  [lacks, "Lease it for {money(cost(enough) - cost(choices.leased))}"]
}

fn row(sailed: Sailed, species: Species) -> List<Text> {
  left = sailed.uncaught.kg(species)
  [
    species.label,
    sailed.caught.kg(species).with_commas(),
    left.with_commas(),
    money(in_pounds(left * species.sale_pence)),
  ]
}

fn result(choices: PlainChoices, counted_days: Int) -> Figures {
  sailed = plain.sail(books.trips, own(choices), choices)
  [
    ("#plan-ending :is(h3, p)", ending(sailed, counted_days)),
    ("#lack > *", lack(choices, sailed)),
    (
      "#plan-figures dd",
      [
        money(sailed.profit),
        "{sailed.days}",
        money(worth(sailed.uncaught)),
        money(worth(sailed.caught)),
        money(sailed.cost),
        money(cost(choices.leased)),
      ],
    ),
    ("#plan-catch tbody td", Species.all.flat_map(species => row(sailed, species))),
  ]
}

pub fn plan_marks(choices: PlainChoices) -> Marks {
  var all: Marks = Gear.all.map(
    gear => sized(
      ".gear-days:nth-child({Int(gear) + 1}) .used i",
      "width",
      gear_total(choices, gear),
      gear_days_left[Int(gear)],
    )
  )
  if choices.planned.sum() == 0 { return all }

  sailed = plain.sail(books.trips, own(choices), choices)
  most =
    Species.all.map(species => own(choices).kg(species) + choices.leased.kg(species)).max() else 0
  for species in Species.all {
    bar = "#plan-catch .species-{species.name}"
    all.push(sized("{bar} .solid", "width", sailed.caught.kg(species), most))
    all.push(sized("{bar} .hatched", "width", sailed.uncaught.kg(species), most))
  }

  all
}
