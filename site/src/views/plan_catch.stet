import fields
import extra/data_table { Query, column }
import ../rules/money { sale_value }
import ../rules/reckoning { Reckoning }
import ../rules/species { Species }
import ../words

data Row { species: Species, caught: Int, uncaught: Int, value_left: Int }

Row is fields.Fields

fn row(reckoning: Reckoning, species: Species) -> Row {
  uncaught = reckoning.uncaught.kg(species)
  Row {
    species,
    caught: reckoning.caught.kg(species),
    uncaught,
    value_left: sale_value(species, uncaught),
  }
}

// The table's order lasts until the table goes, or a press is undone.
var order = Query {}

pub fn unsort() { @order = Query {} }

// Each species' figures, with a bar under its name. The bars share one scale, in kilograms.
pub view PlanCatch(reckoning: Reckoning) {
  live rows = Species.all.map(species => row(reckoning, species))
  live longest = @rows.map(each => each.caught + each.uncaught).max() else 0
  live columns = [
    column("species", "Species", cell_class: "plan-species"),
    column("caught", "Catch"),
    column("uncaught", "Left"),
    column("value_left", "Value left"),
  ]
  live table =
    data_table.table(@rows, each => each.species.name, @columns, @order, on.query: @order = value)

  task start_unsorted { unsort() }

  <figure id="plan-catch">
    <figcaption>
      <h3>"The plan's catch, in kilograms"</h3>
      <span class="key">
        <span><i class="solid"></i>"catch"</span>
        <span><i class="hatched"></i>"left uncaught"</span>
      </span>
    </figcaption>
    <data_table.Table table={@table} label="The plan's catch" cards={false}>
      view cell(each, field) {
        match field {
          "species" => <span class="species-{each.species.name}">
            {each.species.label}
            <span class="track">
              <i class="solid" style.width="{words.percent(each.caught, @longest)}%"></i>
              <i class="hatched" style.width="{words.percent(each.uncaught, @longest)}%"></i>
            </span>
          </span>
          "value_left" => "{words.pounds(each.value_left)}"
          else => "{words.with_commas(@table.cell_text(each, field))}"
        }
      }
    </data_table.Table>
  </figure>
}
