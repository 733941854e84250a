import random
import ./examples { days_ago, ounces, seen, today }
import ./item { Note }
import ./quantity { Amount }
import ./tag { Price }

// The basket has 20 oz of one item.
fn basket_with(notes: [Note]) -> Basket {
  var given = Book()
  for note in notes { given.add_note("Rice", note) }
  given.change_item(1, item => item.in_basket = ounces(20))
  Basket.of(given)
}

fn usual_costs(notes: [Note], days: [Int]) -> List<Cents> {
  days.map(ago => basket_with(notes).lines[0].usual_cost(days_ago(ago)))
}

test "an offer counts only for the whole groups that the amount fills" {
  tag = seen(0, 10, 3, offer: :for_price_of(3, 2)).tag
  expect cost_of(ounces(25), tag) == 750
  expect cost_of(ounces(30), tag) == 600
  expect cost_of(ounces(45), tag) == 1050
}

test "a price holds until the next, and the first stands in for earlier days" {
  expect usual_costs([seen(30, 10, 2), seen(10, 10, 3)], [50, 11, 10, 0]) == [400, 400, 600, 600]
}

test "the cheapest store counts until its price has gone stale" {
  notes = [seen(100, 10, 2, store: "Depot"), seen(10, 10, 3), seen(9, 10, 3)]
  expect usual_costs(notes, [10, 9]) == [400, 600]
}

test "a sale leaves the usual cost alone, and lowers the other for a week" {
  notes = [seen(30, 10, 3), seen(10, 10, 2, offer: :marked_down)]
  line = basket_with(notes).lines[0]
  expect usual_costs(notes, [10]) == [600]
  expect [11, 10, 4, 3].map(ago => line.sale_cost(days_ago(ago))) == [600, 400, 400, 600]
}

test "an everyday offer gives the usual price of one, and lowers the other cost" {
  notes = [30, 20, 10, 0].map(ago => seen(ago, 10, 3, offer: :for_total(2, 5)))
  line = basket_with(notes.list() + [seen(40, 10, 4)]).lines[0]
  expect line.usual_cost(today) == 600 and line.sale_cost(today) == 500
}

test "an item that has only been seen on sale still has a cost" {
  expect usual_costs([seen(10, 10, 2, offer: :marked_down)], [0]) == [400]
  expect usual_costs([seen(10, 10, 2, offer: :for_price_of(2, 1))], [0]) == [400]
}

test "shrinks since the start are counted, and earlier ones aren't" {
  line = basket_with([seen(90, 12, 4), seen(60, 10, 4), seen(30, 8, 4)]).lines[0]
  expect line.usual_cost(today) == 1000
  expect [90, 60, 30].map(ago => line.shrink_cost(days_ago(ago), today)) == [333, 200, 0]
}

test "a package that was always this small at her store has lost nothing" {
  line = basket_with([seen(80, 8, 2, store: "Depot"), seen(80, 10, 9), seen(30, 8, 9)]).lines[0]
  expect line.shrink_cost(days_ago(80), today) == 0
}

test "a shrink counts when it reaches her store, though another had it before the start" {
  depot = [seen(80, 10, 2, store: "Depot"), seen(30, 8, 2, store: "Depot")]
  line = basket_with(depot.list() + [seen(80, 10, 9), seen(70, 8, 9)]).lines[0]
  expect line.shrink_cost(days_ago(60), today) == 100
}

test "a shrink that was seen elsewhere counts at a store that she only came to afterward" {
  line = basket_with([seen(80, 10, 9), seen(30, 8, 9), seen(20, 8, 2, store: "Depot")]).lines[0]
  expect line.shrink_cost(days_ago(80), today) == 100
}

test "if the shelf prices never change, the whole rise is lost to shrinking" (seed: u32) {
  sizes: List<Amount> = [10, 8, 6.25, 5]
  stores: List<(Text, Price)> = [("Depot", 2), ("Corner", 7), ("Hall", 9)]

  // Each store starts with any of the sizes, and gets the smaller ones in its own time.
  var dice = random.new(seed), notes = List<Note>()
  for (store, price) in stores {
    var ago = 90
    for size in sizes[dice.below(sizes.size)..] {
      if ago >= 0 { notes.push(seen(ago, size, price, store: store)) }
      ago -= dice.below(50) + 1
    }
  }

  (line, start) = (basket_with(notes).lines[0], days_ago(dice.below(100)))
  expect line.shrink_cost(start, today) == line.usual_cost(today) - line.usual_cost(start)
}

test "an amount by weight isn't priced by volume" {
  expect basket_with([seen(0, 10, 2, unit: :fluid_ounce)]) == Basket { unpriced: [1] }
}

test "the chart runs by weeks from the first price, or from as far back as is asked" {
  expect basket_with([seen(30, 10, 2)]).chart_days(today, none)
    == [30, 28, 21, 14, 7, 0].map(days_ago)
  expect basket_with([seen(30, 10, 2)]).chart_days(today, 2) == [2, 1, 0].map(days_ago)
  expect basket_with([seen(-5, 10, 2)]).chart_days(today, none) == [today]
}

test "any notes can be costed" (notes: List<Note>, day: Date) {
  for line in basket_with(notes).lines {
    expect 0 <= line.sale_cost(day) <= line.usual_cost(day)
    expect 0 <= line.shrink_cost(day, today) <= line.usual_cost(today)
  }
}

test "a chart of any age runs in order from its start to today" (age: u16, reach: u16?) {
  days = basket_with([seen(age, 10, 2)]).chart_days(today, reach.map(limit => Int(limit)))
  expect days[0] == days_ago(min(age, reach else age)) and days.last() == today
  expect days.size <= 105
  for i in 1..days.size { expect days[i - 1] < days[i] }
}
