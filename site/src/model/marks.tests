// The size and place of the marks that the page should draw for some choices, worked out by the
// model.
import ../rules/made_up { books, on_offer }
import ../rules/species { Species, Weights }
import ../rules/trips { Gear, Ground, Trip }
import ./figures { at_ground, by_band, by_month, slider, tile_name, unlocked, with_gear }
import ./made_up_year { allowance, day_of, first_day, own, stop_with, tiles }
import ./performing { tile_selector }
import ./plain { PlainChoices, Stop, cost, in_pounds, landed, worth }
import ./wording { total_kg }

// A selector, one of its element's attributes, and that attribute's value.
pub type Marks = List<(Text, Text, Text)>

pub fn marks(choices: PlainChoices) -> Marks {
  var all = rings(choices) + gear_bars(choices) + grid(choices)
  all += columns(
    "depth",
    by_band(choices),
    List.filled_by(12, band => "{band * 20}–{band * 20 + 19} m"),
  )
  all += columns("month", by_month(choices), wording.months)
  if stop_with(choices, choices.leased) is some(stop) {
    all += leftovers(stop) + year(choices, stop) + lease_chart(choices)
  }

  all
}

// A percentage, to two places.
fn share(part: Int, whole: Int) -> F64 {
  if whole == 0 { 0.0 } else { F64((part * 20_000 + whole) / (whole * 2)) / 100.0 }
}

pub fn sized(selector: Str, property: Str, part: Int, whole: Int) -> (Text, Text, Text) {
  (selector, "style", "{property}: {share(part, whole)}%;")
}

fn landings(name: Str, trips: [Trip]) -> Text { "{name}: {wording.landings(trips)}" }

// A ring's area is in proportion to its catch, and the widest is 19% of the sea chart.
fn rings(choices: PlainChoices) -> Marks {
  most = Ground.all.map(ground => total_kg(at_ground(choices, ground))).max() else 0
  var all: Marks = []
  for ground in Ground.all {
    (button, trips) = ("#grounds [aria-label='{ground.label}']", at_ground(choices, ground))
    width = (19.0 * share(total_kg(trips), most).sqrt()).round() / 10.0
    all.push((button, "data-tip", landings(ground.label, trips)))
    all.push(("{button} .catch", "style", "width: {width}cqw;"))

    var before = 0
    for species in Species.all {
      arc = "{button} .species-{species.name}"
      all.push((arc, "stroke-dasharray", "{share(landed(trips, species), total_kg(trips))} 100"))
      all.push((arc, "stroke-dashoffset", "{0.0 - share(before, total_kg(trips))}"))
      before += landed(trips, species)
    }
  }

  all
}

fn gear_bars(choices: PlainChoices) -> Marks {
  most = Gear.all.map(gear => total_kg(with_gear(choices, gear))).max() else 0
  var all: Marks = []
  for gear in Gear.all {
    (button, trips) = ("#gears [aria-label='{gear.label}']", with_gear(choices, gear))
    all.push((button, "data-tip", landings(gear.label, trips)))
    all.push(sized("{button} .bar", "width", total_kg(trips), most))
    for species in Species.all {
      all.push(
        ("{button} .species-{species.name}", "style", "flex-grow: {landed(trips, species)};")
      )
    }
  }

  all
}

fn columns(axis: Str, groups: [List<Trip>], names: [Text]) -> Marks {
  most = groups.map(trips => total_kg(trips)).max() else 0
  var all: Marks = []
  for at, trips in groups {
    column = ".by-{axis} .column:nth-child({at + 1})"
    all.push((column, "aria-label", landings(names[at], trips)))
    all.push(sized("{column} .bar", "height", total_kg(trips), most))
  }

  all
}

fn grid(choices: PlainChoices) -> Marks {
  everything = worth(Weights.by(species => own(choices).kg(species) + choices.leased.kg(species)))
  var all: Marks = []
  for tile in tiles(choices) {
    stop = tile.stop else continue
    (button, left) = (tile_selector(tile.ground, tile.gear), worth(stop.uncaught))
    all.push(
      (
        button,
        "aria-label",
        "{tile_name(tile)}: {wording.headline(stop)}, leaving {wording.money(left)}",
      )
    )
    all.push(sized("{button} .hatched", "width", left, everything))
  }

  all
}

fn leftovers(stop: Stop) -> Marks {
  longest = Species.all
      .map(
        species => in_pounds(
          (stop.caught.kg(species) + stop.uncaught.kg(species)) * species.sale_pence
        )
      )
      .max()
    else 0
  var all: Marks = []
  for species in Species.all {
    for (part, kg) in [
      (".solid", stop.caught.kg(species)),
      (".hatched", stop.uncaught.kg(species)),
    ] {
      all.push(
        sized(
          "#leftovers .species-{species.name} {part}",
          "width",
          in_pounds(kg * species.sale_pence),
          longest,
        )
      )
    }
  }

  all
}

// The year's chart has the 184 days from 1 July. It goes up to 60% of each allowance, or to 80% if
// a line would be higher than that.
const july_first = 181

fn top_tenths(choices: PlainChoices) -> Int {
  is_higher = Species.all.any(species => {
    most =
      max(left_before(choices, 7, species), own(choices).kg(species) + choices.leased.kg(species))
    most * 10 > allowance(choices, species) * 6
  })

  if is_higher { 8 } else { 6 }
}

fn line(choices: PlainChoices, species: Species, points: [(Int, Int)]) -> Text {
  height = allowance(choices, species) * top_tenths(choices)
  corners = points.map(((day, kg)) => "{share(day - july_first, 184)} {share(kg * 10, height)}")
  "M" + corners.join("L")
}

fn left_before(choices: PlainChoices, month: Int, species: Species) -> Int {
  allowance(choices, species) - landed(books.trips.filter(trip => trip.month < month), species)
}

fn year(choices: PlainChoices, stop: Stop) -> Marks {
  last_day = day_of(stop)
  var all: Marks = []
  if last_day < 365 {
    all.push(sized(".tied-up", "left", last_day - july_first, 184))
  }

  for species in Species.all {
    group = "#year .species-{species.name}"
    today = (first_day, own(choices).kg(species))
    end = stop.uncaught.kg(species)
    start = stop.caught.kg(species) + end

    all.push(
      (
        "{group} .so-far",
        "d",
        line(choices, species, [
          (july_first, left_before(choices, 7, species)),
          (july_first + 31, left_before(choices, 8, species)),
          today,
        ]),
      )
    )
    all.push(
      ("{group} .ahead", "d", line(choices, species, [today, (first_day, start), (last_day, end)]))
    )
    all.push(("{group} .idle", "d", line(choices, species, [(last_day, end), (365, end)])))
  }

  all
}

fn lease_chart(choices: PlainChoices) -> Marks {
  (species, without, useful, whole) = slider(choices)
  (width, height) = (on_offer.kg(species), max(whole.pounds, cost(whole.leased)))
  var gains = List<Text>(), costs = List<Text>()
  for corner in [without, useful, whole] {
    across = share(corner.leased.kg(species), width)
    gains.push("{across} {share(corner.pounds, height)}")
    costs.push("{across} {share(cost(corner.leased), height)}")
  }

  var all: Marks = [
    ("[aria-label='Lease of {species.name}']", "max", "{width}"),
    ("path.landings", "d", "M{gains.join("L")}"),
    ("path.cost", "d", "M{costs.join("L")}"),
    sized(".chosen", "left", choices.leased.kg(species), width),
    sized(".chosen .solid", "bottom", unlocked(choices, choices.leased).pounds, height),
    sized(".chosen .cost", "bottom", cost(choices.leased), height),
  ]
  if useful != whole {
    all.push(sized(".unused", "left", useful.leased.kg(species), width))
  }

  all
}
