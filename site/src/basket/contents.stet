// What's in the usual basket, and how each item's cost has moved.
import fields
import text_search
import time { Date }
import extra/data_table
import widgets/combobox { Option }
import widgets/dialog
import ../parts/inputs { QuantityField }
import ../parts/words
import ../rules/basket { Basket, Cents, Line }
import ../rules/quantity { Quantity, TypedAmount }
import ../state/books
import ../state/calendar

pub view Contents(usual: Basket, start: Date) {
  var editing: Int? = none

  <section class="card stack">
    <h2>"What's in it"</h2>
    <ItemPicker/>
    for id in usual.unpriced {
      item = books.current.items.get(id) else continue
      amount = item.in_basket else continue
      <p class="alert warning">
        <span>"{item.name} is left out, since it has no price by {amount.measure().name}."</span>
        <button class="link" on.click={@editing = id}>"Change its amount"</button>
      </p>
    }
    if not usual.lines.is_empty() {
      <LineTable lines={usual.lines} start={start} on.edit={@editing = value}/>
      <small class="muted">
        "Each item is at its cheapest store. Its first price stands in for any earlier day."
      </small>
    }
  </section>
  if @editing is some(id)
      and books.current.items.get(id) is some(item)
      and item.in_basket is some(amount) {
    <AmountDialog
      name={item.name}
      before={amount}
      on.save={set_amount(id, value)}
      on.close={@editing = none}
    />
  }
}

fn set_amount(id: Int, amount: Quantity) { books.change_item(id, item => item.in_basket = amount) }

fn choose(chosen: [Option]) {
  ids = chosen.filter_map(option => option.value.to_int())
  books.change(book => book.choose_basket(ids))
}

view ItemPicker() {
  var search = ""
  live items =
    books.current.items.map((id, item) => (Option { value: "{id}", label: item.name }, item))
  live chosen = @items.filter(((_, item)) => item.in_basket is not none).map(pair => pair.0)
  live offered = @items
    .filter(((_, item)) => not item.notes.is_empty() and text_search.contains(item.name, @search))
    .map(pair => pair.0)

  <combobox.MultiSelect
    aria-label="Items in the basket"
    placeholder="Add an item"
    chosen={@chosen}
    options={@offered}
    on.search={@search = value}
    on.change={choose(value)}
  />
}

// `growth` is what the Change column sorts by.
data Row { id: Int, name: Text, amount: Text, then: Cents, now: Cents, growth: F64 }
pub Row is fields.Fields

fn row_for(line: Line, start: Date) -> Row {
  (then, now) = (line.usual_cost(start), line.usual_cost(calendar.today))
  Row {
    id: line.id,
    name: line.name,
    amount: line.amount.label(),
    then,
    now,
    growth: basket.growth(then, now),
  }
}

view LineTable(lines: List<Line>, start: Date, on.edit: Int) {
  live rows = lines.map(line => row_for(line, start))
  live columns = [
    data_table.column("name", "Item"),
    data_table.column("amount", "Amount", sortable: false),
    data_table.column("then", "Then", numeric: true),
    data_table.column("now", "Now", numeric: true),
    data_table.column("growth", "Change", cell_class: "card-top"),
  ]
  live table = data_table.table(@rows, row => "{row.id}", @columns, default_sort: "-growth")

  <data_table.Table table={@table} label="Basket">
    view cell(row, field) {
      match field {
        "name" => <a href="/book/{row.id}">{row.name}</a>
        "amount" => <button
          class="link"
          aria-label="Change {row.amount} of {row.name}"
          on.click={on.edit(row.id)}
        >
          {row.amount}
        </button>
        "then" => "{words.cents(row.then)}"
        "now" => "{words.cents(row.now)}"
        else => <span
          class="badge"
          class.danger={row.growth > 0.0}
          class.success={row.growth < 0.0}
        >
          {words.change(row.growth)}
        </span>
      }
    }
  </data_table.Table>
  if @table.page_count > 1 { <data_table.Footer table={@table}/> }
}

view AmountDialog(name: Str, before: Quantity, on.save: Quantity, on.close) {
  var amount: TypedAmount? = before.typed_amount()
  var unit = before.unit

  fn save() {
    on.save(Quantity.typed(@amount, @unit) else return)
    on.close()
  }

  <dialog.Dialog aria-label="Amount in the basket" on.close={on.close()}>
    <h2>"{name} in your basket"</h2>
    <form on.submit={save()}>
      <QuantityField label="Usual amount" amount={edit @amount} unit={edit @unit} required/>
      <footer>
        <button type="button" on.click={on.close()}>"Cancel"</button>
        <button class="primary">"Save"</button>
      </footer>
    </form>
  </dialog.Dialog>
}
