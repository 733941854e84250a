// Every item at a glance.
import icons { Icon }
import locale
import text_search
import ../frame { Frame }
import ../parts/picture { Picture }
import ../parts/words
import ../rules/ledger { Ledger }
import ../rules/plot { Plot }
import ../rules/summary { Filter, Summary }
import ../state/books
import ../state/calendar

fn all_summaries() -> List<Summary> {
  var all = books.current.items.map((id, item) => Summary.of(id, item, calendar.today))
  locale.sort_by(edit all, one => one.name)
  all
}

view BookScreen(edit search: Text = "", edit show: Filter = :everything) at "/book" in Frame {
  live all = all_summaries()
  live shown =
    @all.filter(one => one.passes(@show) and text_search.contains(one.name, @search.trim()))

  <title>"Book · Price Book"</title>
  <h1>"Your book"</h1>
  if @all.is_empty() {
    <div class="empty">
      <Icon name={icons.book_open}/>
      <p>"Each item that you note gets a page here."</p>
      <a class="button primary" href="/">"Note a price"</a>
    </div>
  } else {
    <div class="row">
      <div class="segmented" role="group" aria-label="Show">
        for filter in Filter.all {
          <button aria-pressed={@show == filter} on.click={@show = filter}>
            "{filter.label} ({@all.count(one => one.passes(filter))})"
          </button>
        }
      </div>
      <input type="search" aria-label="Search" placeholder="Search" value={edit @search}/>
    </div>
    if @shown.is_empty() { <p class="empty">"No item matches."</p> }
    <div class="cards">
      for one in @shown { <ItemCard item={one}/> }
    </div>
  }
}

view ItemCard(item: Summary) {
  <a class="card item" href="/book/{item.id}">
    <Picture name={item.name}/>
    <div>
      <h2>{item.name}</h2>
      <p class="muted">
        if item.ledger is some(ledger) {
          {words.unit_price(ledger.latest(), ledger.unit)}
        } else {
          "No prices yet"
        }
      </p>
    </div>
    if item.ledger is some(ledger) and ledger.entries.size > 1 { <Sparkline ledger={ledger}/> }
    <div class="badges">
      if item.days_to_sale is some(wait) {
        <span class="badge" class.success={item.passes(:sale_soon)}>
          if wait > 0 { "Sale due in {words.days(wait)}" } else { "Sale due any day" }
        </span>
      }
      if item.last_shrink is some(shrink) {
        <span class="badge danger">"Shrank {locale.percent(1.0 - shrink.fraction_left())}"</span>
      }
    </div>
  </a>
}

view Sparkline(ledger: Ledger) {
  points = ledger.entries.map(entry => (entry.note.day, entry.price))
  area = Plot.around(points) else return

  <svg viewBox="0 0 100 100" preserveAspectRatio="none" aria-hidden="true">
    <polyline points={area.polyline(points)}/>
  </svg>
}
