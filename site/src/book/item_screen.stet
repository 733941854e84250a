// All that the book knows about one item.
import locale
import router
import widgets/tabs
import ../aisle/tag_on_show
import ../frame { Frame }
import ../parts/chart { Chart, Mark, Point, Series }
import ../parts/habit_editor { HabitEditor }
import ../parts/picture { Picture }
import ../parts/shrink_notice { ShrinkNotice }
import ../parts/store_prices { StorePrices }
import ../parts/words
import ../rules/item { Item }
import ../rules/ledger { Entry, Ledger }
import ../rules/quantity { Measure, Unit }
import ../state/books
import ../state/calendar
import ./item_menu { ItemMenu }
import ./note_table { NoteTable }

view ItemScreen(id: Int) at "/book/{id}" in Frame {
  if books.current.items.get(id) is some(item) {
    <title>"{item.name} · Price Book"</title>
    <header>
      <div class="title"><Picture name={item.name}/><h1>{item.name}</h1></div>
      <div class="row">
        <button
          class="primary"
          on.click={
            tag_on_show.begin(item.name)
            router.push("/")
          }
        >
          "Note a price"
        </button>
        <ItemMenu id={id} item={item}/>
      </div>
    </header>
    <Measures id={id} item={item}/>
  } else {
    <div class="empty">
      <h1>"That item isn't in this book"</h1><a href="/book">"See what is"</a>
    </div>
  }
}

// An item that's sold in more than one measure has a tab for each.
view Measures(id: Int, item: Item) {
  var chosen: Measure? = item.latest_note()?.tag.size.measure()
  live measures = item.measures()
  live shown =
    @measures.first_where(measure => measure == @chosen) else @measures.first() else :weight
  live found = Ledger.of(item.notes, @shown)

  match @found {
    none => <section class="card stack">
      <h2>"No prices yet"</h2>
      <HabitEditor item={item} package={none}/>
    </section>
    some(ledger) if @measures.size == 1 => <Findings id={id} item={item} ledger={ledger}/>
    some(ledger) => <div>
      <tabs.Tabs
        id="measures"
        aria-label="Measure"
        items={@measures}
        selected={@shown}
        on.select={@chosen = value}
      >
        view label(measure) { "By {measure.name}" }
      </tabs.Tabs>
      <tabs.Panel id="measures"><Findings id={id} item={item} ledger={ledger}/></tabs.Panel>
    </div>
  }
}

fn point_for(entry: Entry, unit: Unit) -> Point {
  mark: Mark = if entry.shrink is not none { :shrink } else if entry.is_sale { :sale } else { :dot }
  tip = "{words.unit_price(entry, unit)} at {entry.note.store}, {locale.date(entry.note.day)}"
  Point { day: entry.note.day, value: entry.price, tip, mark }
}

fn store_lines(ledger: Ledger) -> List<Series> {
  ledger.entries.group_by(entry => entry.note.store).map((store, entries) => Series {
    name: store,
    points: entries.map(entry => point_for(entry, ledger.unit)),
  })
}

view Findings(id: Int, item: Item, ledger: Ledger) {
  <div class="stack findings">
    <section class="card stack">
      <hgroup>
        <h2>"Price {words.per(ledger.unit)}"</h2>
        low = ledger.lowest()
        <p class="lowest">
          "The lowest was {words.unit_price(low, ledger.unit)}, at {low.note.store} on {locale.date(low.note.day)}."
        </p>
      </hgroup>
      <Chart label="The unit price of {item.name} over time" lines={store_lines(ledger)}/>
    </section>
    for i, shrink in ledger.shrinks().reversed() key i { <ShrinkNotice shrink={shrink}/> }
    <div class="cards">
      <SalesCard item={item} ledger={ledger}/>
      <section class="card stack">
        <h2>"Latest at each store"</h2><StorePrices ledger={ledger}/>
      </section>
    </div>
    <section class="card stack">
      <h2>"Every price"</h2>
      <NoteTable id={id} ledger={ledger}/>
    </section>
  </div>
}

view SalesCard(item: Item, ledger: Ledger) {
  <section class="card stack">
    <h2>"Sales and usage"</h2>
    <p class="outlook">{words.outlook(ledger.rhythm(), calendar.today)}</p>
    if not ledger.sales.is_empty() {
      <div class="row sales">
        "Last seen:"
        for i, sale in ledger.sales.last_items(5) key i {
          <span class="badge warning">{locale.date(sale.first, :month_and_day)}</span>
        }
      </div>
    }
    <HabitEditor item={item} package={ledger.latest().note.tag.size}/>
  </section>
}
