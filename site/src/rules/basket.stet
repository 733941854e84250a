// What the usual basket has cost over time. It holds fixed amounts and not packages, so a smaller
// package shows up as a rise.
import time { Date, days_between }
import ./book { Book }
import ./item { Item, Note }
import ./ledger { Entry, Ledger }
import ./quantity { Quantity }
import ./shelf_prices { current_prices, is_current, is_deal_of_week, is_recent_deal }
import ./tag { Tag }

part basket_spec

// A huge amount that's bought in tiny packages could cost more than a Decimal holds.
pub type Cents = i128

// Returns the cost of an amount, to the nearest cent.
pub fn cost_of(amount: Quantity, tag: Tag) -> Cents {
  proved require amount.measure() == tag.size.measure()

  // The offer's discount is given once for each whole group that the amount fills.
  claim result == with_offer(amount, tag)

  // No discount makes a cost negative.
  claim result >= 0

  size = tag.size.magnitude()
  groups = amount.magnitude() / (size * tag.group_size())
  rest = amount.magnitude() - groups * size * tag.group_size()
  groups * tag.group_price().units + (rest * tag.price.units + size / 2) / size
}

// Returns a change in cost as a fraction. A tiny amount may have cost less than a cent.
pub fn growth(then: Cents, now: Cents) -> F64 { F64(now - then) / F64(max(then, 1)) }

pub type Line {
  pub readonly id: Int,
  pub readonly name: Text,
  pub readonly amount: Quantity,
  pub readonly ledger: Ledger,
}
  claim @amount.measure() == @ledger.unit.measure

// Returns none if the item has no price in the amount's measure.
pub fn Line.of(id: Int, item: Item, amount: Quantity) -> Line? {
  Line { id, name: item.name, amount, ledger: try Ledger.of(item.notes, amount.measure()) }
}

// Returns the cheapest of the stores' latest usual prices, as a cost and the note that gives it.
// The first price stands in for the days before it, so adding an item doesn't look like a rise.
fn Line.usual(self, day: Date) -> (Cents, Note) {
  claim @is_usual_cost(result.0, day) and result.0 >= 0

  choices = current_prices(@ledger, day).map(at => {
    note = @ledger.entries[at].note
    (single_cost(@amount, note.tag), note)
  })

  choices.min_by(choice => choice.0) else panic("the first price is always a choice")
}

fn single_cost(amount: Quantity, tag: Tag) -> Cents {
  proved require amount.measure() == tag.size.measure()
  claim result == in_proportion(amount, tag) and result >= 0

  cost_of(amount, Tag { ..tag, offer: :regular })
}

pub fn Line.usual_cost(self, day: Date) -> Cents {
  claim @is_usual_cost(result, day)

  @usual(day).0
}

// Returns the cost for someone who takes up any sale or offer of the past week.
pub fn Line.sale_cost(self, day: Date) -> Cents {
  claim 0 <= result <= @usual_cost(day)
  claim @is_sale_cost(result, @ledger.entries, @usual_cost(day), day)

  var cost = @usual_cost(day)
  for entry in @ledger.entries {
    if is_recent_deal(entry, day) { cost = min(cost, cost_of(@amount, entry.note.tag)) }
  }

  cost
}

// Returns how much of today's cost is there because the package has shrunk since `start`.
pub fn Line.shrink_cost(self, start: Date, today: Date) -> Cents {
  claim 0 <= result <= @usual_cost(today)
  claim result == 0 or @has_shrunk_since(start)

  (cost, note) = @usual(today)
  size = note.tag.size
  var original = size
  for shrink in reverse @ledger.shrinks_reaching(note.store) {
    invariant original.magnitude() >= size.magnitude()
    invariant original == size or @has_shrunk_since(start)

    if shrink.after.day > start and shrink.after.tag.size.is_about(original) {
      original = shrink.before.tag.size
    }
  }

  cost - (cost * size.magnitude() + original.magnitude() / 2) / original.magnitude()
}

// `unpriced` has the ids of the items that have no price in the measure of their amount.
pub data Basket { lines: List<Line> = [], unpriced: List<Int> = [] }

pub fn Basket.of(given: Book) -> Basket {
  // Each of her usual items is counted once, or else is named as having no price.
  claim result.lines.map(line => line.id)
    == given.items.entry_list().filter(pair => is_priced(pair.value)).map(pair => pair.key)
  claim result.unpriced
    == given.items.entry_list().filter(pair => is_unpriced(pair.value)).map(pair => pair.key)
  claim every line in result.lines { given.items.get(line.id) is some(item) and line.is_for(item) }

  var basket = Basket {}
  for id, item in given.items {
    amount = item.in_basket else continue
    match Line.of(id, item, amount) {
      some(line) => basket.lines.push(line)
      none => basket.unpriced.push(id)
    }
  }

  basket
}

pub fn Basket.usual_cost(self, day: Date) -> Cents {
  claim result == @lines.sum(line => Int(line.usual_cost(day)))

  @lines.sum(line => line.usual_cost(day))
}

pub fn Basket.sale_cost(self, day: Date) -> Cents {
  claim result == @lines.sum(line => Int(line.sale_cost(day)))

  @lines.sum(line => line.sale_cost(day))
}

pub fn Basket.shrink_cost(self, start: Date, today: Date) -> Cents {
  claim result == @lines.sum(line => Int(line.shrink_cost(start, today)))

  @lines.sum(line => line.shrink_cost(start, today))
}

// Returns the days to chart, from the first price or from `reach` days back, up to today. They're
// a week apart, or a day in a young book, or more in one that's years old.
pub fn Basket.chart_days(self, today: Date, reach: Int?) -> List<Date> {
  first = @lines.map(line => line.ledger.entries[0].note.day).min() else today
  age = max(days_between(first, today), 0)
  span = min(age, reach else age)
  step = if span <= 28 { 1 } else { max(7, span.ceil_div(104)) }
  List
    .filled_by(
      span.ceil_div(step) + 1,
      i => today.plus_days(-min(i * step, span)) else panic("it's after the first price"),
    )
    .reversed()
}
