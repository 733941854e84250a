// Where she says how fast the household uses an item, and how long it keeps.
import widgets/dialog
import ../rules/item { Habit, Item, Period, PeriodCount, Span }
import ../rules/quantity { Quantity, TypedAmount }
import ../state/books
import ../state/calendar
import ./inputs { QuantityField }
import ./words

// `package` is the amount that's offered for an item with no habit yet.
pub view HabitEditor(item: Item, package: Quantity?) {
  var is_open = false

  if item.habit is some(habit) {
    <p class="habit">
      <span>{words.habit(habit)}</span>" "
      <button class="link" aria-label="Change usage" on.click={@is_open = true}>"Change"</button>
    </p>
  } else {
    <p>"Say how fast you use it and how long it keeps, and you'll be told how many to buy."</p>
    <div><button on.click={@is_open = true}>"Set usage"</button></div>
  }
  if @is_open {
    <HabitDialog item={item} package={package} on.close={@is_open = false}/>
  }
}

view HabitDialog(item: Item, package: Quantity?, on.close) {
  var amount: TypedAmount? = (item.habit?.amount else package)?.typed_amount()
  var unit = (item.habit?.amount else package)?.unit else :ounce
  var interval: PeriodCount? = item.habit?.interval.count
  var interval_period = item.habit?.interval.period else :week
  var keeps: PeriodCount? = item.habit?.keeps.count
  var keeps_period = item.habit?.keeps.period else :day

  fn save() {
    habit = Habit {
      amount: Quantity.typed(@amount, @unit) else return,
      interval: Span { count: @interval else return, period: @interval_period },
      keeps: Span { count: @keeps else return, period: @keeps_period },
    }

    (name, today) = (copy item.name, calendar.today)
    books.change(book => book.set_habit(name, habit, today))
    on.close()
  }

  <dialog.Dialog aria-label="Usage" on.close={on.close()}>
    <h2>"How you use {item.name}"</h2>
    <form on.submit={save()}>
      <QuantityField label="We use" amount={edit @amount} unit={edit @unit} required/>
      <SpanField label="Every" count={edit @interval} period={edit @interval_period}/>
      <SpanField label="Once bought, it keeps for" count={edit @keeps} period={edit @keeps_period}/>
      <small>"If it never spoils, give the longest that you'd want to store it."</small>
      <footer>
        <button type="button" on.click={on.close()}>"Cancel"</button>
        <button class="primary">"Save usage"</button>
      </footer>
    </form>
  </dialog.Dialog>
}

view SpanField(label: Str, edit count: PeriodCount?, edit period: Period) {
  <div class="with-unit">
    <label>{label} <input inputmode="numeric" required value={edit @count}/></label>
    <select aria-label="{label}: period" value={edit @period}>
      for choice in Period.all {
        <option value={choice.name}>"{choice.name}s"</option>
      }
    </select>
  </div>
}
