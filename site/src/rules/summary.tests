import random
import ./examples { birch_offer, butter, every_week, seen, today }
import ./item { Note }
import ./quantity { Amount, Unit }

test "an everyday offer doesn't move a card's next sale, even as the latest note" {
  expect Summary.of(1, butter(), today).days_to_sale == 49
  expect Summary.of(1, butter(also: birch_offer(every_week)), today).days_to_sale == 49
}

test "a card shows the price that was noted last, and keeps another measure's next sale" {
  sticks = every_week.map(ago => seen(ago, 4, 5, offer: :for_total(2, 9), unit: :piece))
  item = butter(also: sticks)
  card = Summary.of(1, item, today)
  expect card.ledger?.unit.measure == :count and card.days_to_sale == 49
  expect Ledger.of(item.notes, :weight)?.rhythm()?.next == today.plus_days(49)
}

test "a price by count doesn't hide a shrink by weight" {
  notes = [seen(30, 20, 4), seen(20, 16, 4), seen(0, 6, 3, unit: :piece)]
  expect Summary.of(1, Item { name: "Apples", notes: notes.list() }, today).passes(:shrunk)
}

test "no measure hides another's shrink, or a sale that's due within two weeks of today" (
  seed: u32,
) {
  sizes: List<Amount> = [14, 16]
  var dice = random.new(seed), histories = List<List<Note>>()
  for unit in [Unit.ounce, Unit.liter, Unit.piece] {
    var notes = List<Note>()
    for _ in 0..dice.below(4) {
      notes.push(seen(dice.below(100), sizes[dice.below(2)], 3, offer: :marked_down, unit: unit))
    }

    histories.push(notes)
  }

  whole = Summary.of(1, Item { name: "Figs", notes: histories.flat_map(notes => notes) }, today)
  parts = histories.map(notes => Summary.of(1, Item { name: "Figs", notes }, today))
  expect whole.passes(:shrunk) == parts.any(card => card.passes(:shrunk))
  expect parts.any(card => card.days_to_sale == whole.days_to_sale)
  if parts.any(card => card.days_to_sale is some(-14..=14)) { expect whole.passes(:sale_soon) }
}

test "a measure that she gave up long ago doesn't keep a sale due any day" {
  sticks = [400, 370].map(ago => seen(ago, 4, 3, offer: :marked_down, unit: :piece))
  expect Summary.of(1, butter(also: sticks), today).days_to_sale == 49
}

test "a sale is soon from two weeks before it's due, and stays so once it's overdue" {
  days = [34, 35, 49, 60].map(later => today.plus_days(later) else panic("it's this year"))
  expect days.map(day => Summary.of(1, butter(), day).passes(:sale_soon))
    == [false, true, true, true]
}
