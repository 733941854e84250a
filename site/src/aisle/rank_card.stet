// Where today's price falls among the earlier ones.
import locale
import ../parts/store_prices { StorePrices }
import ../parts/words
import ../rules/item { Item }
import ../rules/ledger { Ledger }
import ../state/books

pub view RankCard(item: Item, ledger: Ledger) {
  live verdict = ledger.rank.verdict()
  live tag = ledger.latest().note.tag
  live left_out = item.notes.count(note => note.tag.size.measure() != ledger.unit.measure)

  <section class="card stack rank" aria-label="Rank">
    <hgroup>
      <h2 class="verdict-{@verdict.name}">{words.verdict(@verdict)}</h2>
      if @verdict == :first {
        <p>
          "There's nothing to compare it with yet. Each price that you save makes the next easier to judge."
        </p>
      } else {
        <p>
          {words.place(ledger.rank)} if @tag.has_group_offer() {
            ", if you take {@tag.group_size()}"
          } "."
        </p>
      }
    </hgroup>
    if ledger.earlier_low is some(low) {
      <PriceLine ledger={ledger}/>
      <p class="earlier-low">
        "The best before this was {words.unit_price(low, ledger.unit)}, at {low.note.store} "
        "on {locale.date(low.note.day)}."
      </p>
      <StorePrices ledger={ledger}/>
    }
    if @left_out > 0 {
      <p class="muted left-out">
        "This leaves out {@left_out.with_noun("price", "prices")} not sold by {ledger.unit.measure.name}."
      </p>
    }
    if books.current.id_of(item.name) is some(id) {
      <div><a href="/book/{id}">"Full history"</a></div>
    }
  </section>
}

// Each price is a dot on a line that runs from the lowest to the highest.
view PriceLine(ledger: Ledger) {
  live prices = ledger.entries.map(entry => entry.price)
  live low = ledger.lowest().price
  live high = @prices.max() else @low

  fn percent_along(price: F64) -> F64 {
    if @high == @low { 50.0 } else { ((price - @low) / (@high - @low) * 100.0).round() }
  }

  <div role="img" aria-label="Prices run from {words.rate(@low)} to {words.rate(@high)}.">
    <div class="line">
      for i, price in @prices[..@prices.size - 1] key i {
        <span class="dot" style.left="{percent_along(price)}%"></span>
      }
      <span class="pin" style.left="{percent_along(ledger.latest().price)}%">"This"</span>
    </div>
    <div class="ends"><span>{words.rate(@low)}</span><span>{words.rate(@high)}</span></div>
  </div>
}
