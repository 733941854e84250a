// Where today's price falls among the earlier ones.
import locale
import ../parts/store_prices { StorePrices }
import ../parts/words
import ../rules/item { Item }
import ../rules/ledger { Ledger }
import ../state/books

pub view RankCard(item: Item, record: Ledger) {
  live verdict = record.rank.verdict()
  live group_size = record.latest().note.tag.group_size()
  live left_out = item.notes.count(note => note.tag.size.measure() != record.unit.measure)

  <section class="card stack rank" aria-label="Rank">
    <hgroup>
      <h2 class="verdict-{@verdict.name}">{words.verdict(@verdict)}</h2>
      if @verdict == :first {
        <p>
          "There's nothing to compare it with yet. Each price that you save makes the next easier to judge."
        </p>
      } else {
        <p>
          {words.place(record.rank)} if @group_size > 1 { ", if you take {@group_size}" } "."
        </p>
      }
    </hgroup>
    if record.earlier_low is some(low) {
      <PriceLine record={record}/>
      <p class="earlier-low">
        "The best before this was {words.unit_price(low, record.unit)}, at {low.note.store} "
        "on {locale.date(low.note.day)}."
      </p>
      <StorePrices record={record}/>
    }
    if @left_out > 0 {
      <p class="muted left-out">
        "This leaves out {@left_out.with_noun("price", "prices")} not sold by {record.unit.measure.name}."
      </p>
    }
    if books.current.id_of(item.name) is some(id) {
      <div><a href="/book/{id}">"Full history"</a></div>
    }
  </section>
}

// Each price is a dot on a line that runs from the lowest to the highest.
view PriceLine(record: Ledger) {
  live prices = record.entries.map(entry => entry.price)
  live low = record.lowest().price
  live high = @prices.max() else @low

  fn percent_along(price: F64) -> F64 {
    if @high == @low { 50.0 } else { ((price - @low) / (@high - @low) * 100.0).round() }
  }

  <div role="img" aria-label="Prices run from {words.rate(@low)} to {words.rate(@high)}.">
    <div class="line">
      for i, price in @prices[..@prices.size - 1] key i {
        <span class="dot" style.left="{percent_along(price)}%"></span>
      }
      <span class="pin" style.left="{percent_along(record.latest().price)}%">"This"</span>
    </div>
    <div class="ends"><span>{words.rate(@low)}</span><span>{words.rate(@high)}</span></div>
  </div>
}
