import ../rules/allowances { highest, lowest, original }
import ../rules/species { Kg, Species }
import ../words
import ./messages { Refusal }
import ./number_field { NumberField }

// One species' allowance in the books, which can be typed over.
pub view AllowanceField(species: Species, kg: Kg, on.choose: Int) {
  <div class.revised={kg != original(species)}>
    <span class="field">
      <NumberField
        aria-label="Allowance of {species.name}"
        field={:allowance(species)}
        number={kg}
        least={lowest(species)}
        most={highest(species)}
        on.choose={on.choose(value)}
      />
      // The field has plain digits, which read the same in any language. Until it has the focus,
      // this covers them with the figure as the rest of the books print it.
      <span class="figure" aria-hidden="true">{kg.with_commas()}</span>
    </span>
    if kg != original(species) {
      <p class="original">"Originally {original(species).with_commas()}"</p>
    }
    <Refusal class="refusal" field={:allowance(species)}/>
    if kg == lowest(species) {
      <p class="warning" role="status">"It can't go below the {words.kg(kg)} already landed."</p>
    }
  </div>
}
