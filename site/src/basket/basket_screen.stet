// The changing cost of the usual basket.
import icons { Icon }
import locale
import time { Date }
import ../frame { Frame }
import ../parts/words
import ../rules/basket { Basket }
import ../state/books
import ../state/calendar
import ./contents { Contents }
import ./cost_chart { CostChart }

table Range  | label: Str | days: Int? {
  quarter    | "3 months" | 91
  year       | "Year"     | 364
  everything | "All"      | none
}

view BasketScreen(edit range: Range = :year) at "/basket" in Frame {
  live usual = Basket.of(books.current)
  live days = @usual.chart_days(calendar.today, @range.days)

  <title>"Basket · Price Book"</title>
  <header>
    <h1>"Your usual basket"</h1>
    <div class="segmented" role="group" aria-label="Range">
      for choice in Range.all {
        <button aria-pressed={@range == choice} on.click={@range = choice}>{choice.label}</button>
      }
    </div>
  </header>
  <div class="stack">
    if @usual.lines.is_empty() {
      <div class="empty">
        <Icon name={icons.shopping_basket}/>
        <p>"Once you've noted some prices, choose your usual items below to chart their cost."</p>
      </div>
    } else {
      <section class="card stack" aria-label="Cost over time">
        <Totals usual={@usual} start={@days[0]}/>
        <CostChart usual={@usual} days={@days}/>
      </section>
    }
    <Contents usual={@usual} start={@days[0]}/>
  </div>
}

view Totals(usual: Basket, start: Date) {
  live then = usual.usual_cost(start)
  live now = usual.usual_cost(calendar.today)
  live from_shrinks = usual.shrink_cost(start, calendar.today)

  <dl class="stats">
    <div>
      <dt>"Today, at usual prices"</dt>
      <dd>{words.cents(@now)}</dd>
      <dd>{usual.lines.size.with_noun("item", "items")}</dd>
    </div>
    <div>
      <dt>"Since {locale.date(start)}"</dt>
      <dd class.danger={@now > @then} class.success={@now < @then}>
        {words.change(basket.growth(@then, @now))}
      </dd>
      <dd>"from {words.cents(@then)}"</dd>
    </div>
    <div>
      <dt>"Lost to shrinking"</dt>
      <dd>{words.cents(@from_shrinks)}</dd>
      <dd>"of today's cost"</dd>
    </div>
  </dl>
}
