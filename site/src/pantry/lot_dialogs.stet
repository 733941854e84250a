// Entering a lot by hand. An amount is always what's left today.
import unicode
import widgets/dialog
import widgets/toasts
import ../parts/inputs { DayField, NameField, QuantityField }
import ../rules/draft { LotDraft, Problem }
import ../rules/quantity { Quantity }
import ../state/books
import ../state/calendar

pub view AddLotDialog(item_name: Str = "", package: Quantity? = none, on.close) {
  var name: Text = item_name
  var typed = LotDraft { amount: package?.typed_amount(), unit: package?.unit else :ounce }
  var problem: Problem? = none

  fn set_name(text: Str) {
    @name = text
    if @typed.amount is none and books.current.item_named(text).latest_note() is some(note) {
      @typed.unit = note.tag.size.unit
    }
  }

  fn save() {
    (chosen, today) = (unicode.trim(@name), calendar.today)
    if chosen.is_empty() {
      @problem = :no_item
      return
    }

    added = @typed.finish(today) catch found {
      @problem = found
      return
    }

    if not books.change(book => book.add_lot(chosen, added, today)) {
      toasts.show("That lot has already spoiled, so it isn't counted.", kind: :warning)
    }

    on.close()
  }

  <dialog.Dialog aria-label="New lot" on.close={on.close()}>
    <h2>"Add a lot"</h2>
    <form on.submit={save()}>
      <NameField
        id="lot-item"
        label="Item"
        hint="Coffee, dish soap, eggs…"
        text={@name}
        known={books.current.items.map((_, item) => item.name)}
        on.input={set_name(value)}
      />
      <div class="pair">
        <label>"Packs left today" <input inputmode="decimal" value={edit @typed.packs}/></label>
        <QuantityField label="Size of each" amount={edit @typed.amount} unit={edit @typed.unit}/>
      </div>
      <div class="dates">
        <DayField day={edit @typed.day}/>
        <label>"Use-by date" <input type="date" value={edit @typed.use_by}/></label>
      </div>
      if @problem is some(problem) { <p class="alert danger" role="alert">{problem.message}</p> }
      <footer>
        <button type="button" on.click={on.close()}>"Cancel"</button>
        <button class="primary">"Add"</button>
      </footer>
    </form>
  </dialog.Dialog>
}
