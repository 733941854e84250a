// The fields for what she types beside a tag.
import editing { Draft }
import ../parts/date_fields { LiveUseByField }
import ../parts/inputs { QuantityField }
import ../rules/quantity { Quantity }
import ../rules/stocking { Bought }
import ./entries { Entries }

// Only its own field can hold a date that's half typed. So the fields are hidden, and not taken
// away, while there's no `on_tag` to buy.
pub view PantryFields(edit typed: Entries, on_tag: Quantity?) {
  <div class="pair" hidden={on_tag is none}>
    <label>
      "Packs at home"
      <input
        inputmode="decimal"
        placeholder="From pantry"
        value={edit @typed.packs}
        on.input={@typed.follow_number(on_tag else return)}
      />
    </label>
    if @typed.size is some(size) {
      <QuantityField label="Size of each" amount={edit size.amount} unit={edit size.unit}/>
    }
    <LiveUseByField class="use-by" typed={edit @typed.use_by}/>
  </div>
}

// It follows the advice until she types her own number.
pub view CountField(edit own: Draft<Bought?>?, advised: Bought?) {
  live wanted = @own else Draft.of(advised)
  var shown = @wanted

  task follow {
    restart on @wanted

    @shown = @wanted
  }

  <label>
    "I bought"
    <input inputmode="numeric" value={edit @shown} on.input={@own = @shown}/>
  </label>
}
