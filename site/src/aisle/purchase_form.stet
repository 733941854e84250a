// Where she says how many she bought, which saves the price and puts them in the pantry.
import ../rules/draft { Problem }
import ../rules/stocking { Bought }
import ../state/calendar
import ../state/pantry_changes
import ./entries { CountField }
import ./price_form

var purchases = 0

// The form is replaced after each purchase, so a double press can't record the next advised count.
pub view PurchaseForm(advised: Int?) {
  <CountForm key={(@purchases, entries.tags_started)} advised={Bought.of(advised else 0)}/>
}

// Returns false if the browser couldn't store it.
fn record(advised: Bought?) -> Bool fails Problem {
  count = entries.count_bought(advised)
  (name, note) = price_form.finish_shown()
  purchase = entries.purchase_of(count, note.tag.size)
  message = if purchase.use_by is some(last_day) and last_day <= calendar.today {
    "Its use-by date has come, so it isn't counted in your pantry."
  } else {
    "{count.with_noun("pack", "packs")} of {name} added to your pantry"
  }

  if not pantry_changes.buy(name, note, purchase, message) { return false }
  price_form.show_saved(name, note)
  entries.keep_only_use_by()
  @purchases += 1
  true
}

view CountForm(advised: Bought?) {
  var refusal: Text? = none

  // She's no longer asked for a year that she has since given.
  task drop_refusal {
    restart on entries.use_by_problem()

    @refusal = none
  }

  fn submit() {
    is_stored = record(advised) catch found {
      @refusal = found.message
      return
    }

    @refusal = if is_stored { none } else { "That couldn't be saved, so it isn't in your pantry." }
  }

  <form aria-label="Record a purchase" on.submit={submit()}>
    <div class="pair">
      <CountField advised={advised}/>
      <button>"Record"</button>
    </div>
    if @refusal is some(message) { <p class="alert danger" role="alert">{message}</p> }
  </form>
}
