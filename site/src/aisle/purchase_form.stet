// Where she says how many she bought, which saves the price and puts them in the pantry.
import ../rules/stocking { Bought }
import ./tag_on_show { BoughtField }

// The form is replaced after each purchase, so a double press can't record the next advised count.
pub view PurchaseForm(advised: Int?) {
  <CountForm key={tag_on_show.entries.id} advised={Bought.of(advised else 0)}/>
}

view CountForm(advised: Bought?) {
  var refusal: Text? = none

  // She's no longer asked for a year that she has since given.
  task drop_refusal {
    restart on tag_on_show.entries.use_by.use_by_problem()

    @refusal = none
  }

  fn submit() {
    is_stored = tag_on_show.record(advised) catch found {
      @refusal = found.message
      return
    }

    @refusal = if is_stored { none } else { "That couldn't be saved, so it isn't in your pantry." }
  }

  <form aria-label="Record a purchase" on.submit={submit()}>
    <div class="pair">
      <BoughtField advised={advised}/>
      <button>"Record"</button>
    </div>
    if @refusal is some(message) { <p class="alert danger" role="alert">{message}</p> }
  </form>
}
