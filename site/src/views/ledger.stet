import extra/data_table { column }
import ../rules/accounts { account }
import ../rules/allowances { Allowances }
import ../rules/forecast { Forecast }
import ../rules/season { Season }
import ../rules/species { Species }
import ../words
import ./allowance_field { AllowanceField }
import ./fish { Fish }

pub view Ledger(season: Season, outlook: Forecast, edit allowances: Allowances) {
  live columns = [
    column("species", "Species"),
    column("allowance", "Allowance"),
    column("landed", "Landed"),
    column("remaining", "Remaining", cell_class: "ledger-remaining"),
    column("leased", "Leased"),
    column("caught", "Still to land"),
    column("uncaught", "Left uncaught"),
  ]
  live accounts = Species.all.map(species => account(season, outlook, species))
  live table = data_table.table(@accounts, row => row.species.name, @columns)

  <section class="panel full-width" id="ledger" aria-label="The books">
    <header class="heading">
      <hgroup>
        <h2>"The books, to the kilogram"</h2>
        <p>
          "Landed and remaining add up to the allowance, and no brush changes them. "
          "What remains, with any lease, is either still to land or left uncaught. "
          "Type over an allowance to try a revision."
        </p>
      </hgroup>
    </header>
    <data_table.Table table={@table} label="Allowances in kilograms">
      view cell(row, field) {
        if field == "species" {
          <span class="species"><Fish species={row.species}/>{row.species.label}</span>
        } else if field == "allowance" {
          <AllowanceField
            species={row.species}
            kg={@allowances.kg(row.species)}
            on.choose={@allowances.revise(row.species, value)}
          />
        } else {
          "{words.with_commas(@table.cell_text(row, field))}"
        }
      }
    </data_table.Table>
  </section>
}
