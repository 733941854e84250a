// The fields for a shelf tag, and for where and when it was seen.
import ../rules/draft { NoteDraft, OfferKind }
import ../state/books
import ./date_fields { DayField }
import ./inputs { NameField, QuantityField }

pub view NoteFields(edit typed: NoteDraft) {
  <div class="pair">
    <NameField
      id="store"
      label="Store"
      hint="Where you are"
      text={@typed.store}
      known={books.stores}
      on.input={@typed.store = value}
    />
    <DayField typed={edit @typed.day}/>
  </div>
  <div class="pair">
    <QuantityField label="Package size" amount={edit @typed.amount} unit={edit @typed.unit}/>
    <label>"Price for one" <input inputmode="decimal" value={edit @typed.price}/></label>
  </div>
  <OfferFields typed={edit @typed}/>
}

view OfferFields(edit typed: NoteDraft) {
  <div class="field">
    <span id="offer-label">"Offer"</span>
    <div class="segmented" role="group" aria-labelledby="offer-label">
      for kind in OfferKind.all {
        <button type="button" aria-pressed={@typed.kind == kind} on.click={@typed.kind = kind}>
          {kind.label}
        </button>
      }
    </div>
  </div>
  if @typed.kind is :for_price_of | :for_total {
    <div class="sentence">
      "Take"
      <input aria-label="Packages in the offer" inputmode="numeric" value={edit @typed.group}/>
      if @typed.kind == :for_price_of {
        "for the price of"
        <input aria-label="Packages paid for" inputmode="numeric" value={edit @typed.paid}/>
      } else {
        "for a total of"
        <input aria-label="Price for all" inputmode="decimal" value={edit @typed.total}/>
      }
    </div>
  }
}
