// Entering a lot by hand. An amount is always what's left today.
import unicode
import widgets/dialog
import widgets/toasts
import ../parts/date_fields { DayField, FormUseByField }
import ../parts/inputs { NameField, QuantityField }
import ../rules/draft { LotDraft, Problem }
import ../rules/pantry { Lot, TypedStock }
import ../rules/quantity { Quantity }
import ../rules/stocking
import ../state/books
import ../state/calendar

pub view AddLotDialog(item_name: Str = "", package: Quantity? = none, on.close) {
  var name: Text = item_name
  var typed = LotDraft { amount: package?.typed_amount(), unit: package?.unit else :ounce }
  var problem: Problem? = none

  fn set_name(text: Str) {
    @name = text
    if @typed.amount is none and books.current.item_named(text).latest_note() is some(note) {
      @typed.unit = note.tag.size.unit
    }
  }

  fn save() {
    (chosen, today) = (unicode.trim(@name), calendar.today)
    if chosen.is_empty() {
      @problem = :no_item
      return
    }

    added = @typed.finish(today) catch found {
      @problem = found
      return
    }

    if not books.change(book => book.add_lot(chosen, added, today)) {
      toasts.show("That lot has already spoiled, so it isn't counted.", kind: :warning)
    }

    on.close()
  }

  <dialog.Dialog aria-label="New lot" on.close={on.close()}>
    <h2>"Add a lot"</h2>
    <form on.submit={save()}>
      <NameField
        id="lot-item"
        label="Item"
        hint="Coffee, dish soap, eggs…"
        text={@name}
        known={books.current.items.map((_, item) => item.name)}
        on.input={set_name(value)}
      />
      <div class="pair">
        <label>"Packs left today" <input inputmode="decimal" value={edit @typed.packs}/></label>
        <QuantityField label="Size of each" amount={edit @typed.amount} unit={edit @typed.unit}/>
      </div>
      <div class="dates">
        <DayField typed={edit @typed.day}/>
        <FormUseByField typed={edit @typed.use_by}/>
      </div>
      if @problem is some(problem) { <p class="alert danger" role="alert">{problem.message}</p> }
      <footer>
        <button type="button" on.click={on.close()}>"Cancel"</button>
        <button class="primary">"Add to pantry"</button>
      </footer>
    </form>
  </dialog.Dialog>
}

// `id` is the item's, and `packs` is what the pantry makes of the lot.
pub view CorrectLotDialog(id: Int, lot: Lot, packs: F64, on.empty, on.close) {
  live shown = TypedStock.of(max((packs * 1000.0).round(), 1.0) / 1000.0)
  var typed: TypedStock? = @shown

  fn save() {
    entered = @typed else return
    (item_id, lot_id, today) = (id, lot.id, calendar.today)
    match pantry.pack_count(entered) {
      none => on.empty()

      // The field's number is rounded, so it mustn't replace the exact amount by itself.
      some(count) => if entered != @shown {
        books.change_item(item_id, item => stocking.correct_lot(edit item, lot_id, count, today))
      }
    }

    on.close()
  }

  <dialog.Dialog aria-label="Correct a lot" on.close={on.close()}>
    <h2>"Correct a lot"</h2>
    <form on.submit={save()}>
      <label>
        "Packs left today"
        <input inputmode="decimal" required value={edit @typed}/>
      </label>
      <small>"Each pack is {lot.size.label()}. The lot keeps its dates."</small>
      <footer>
        <button type="button" on.click={on.close()}>"Cancel"</button>
        <button class="primary">"Save"</button>
      </footer>
    </form>
  </dialog.Dialog>
}
