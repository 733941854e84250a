import ./examples { birch_offer, days_ago, every_week, seen }
import ./item { Note }
import ./runs { everyday_sightings }
import ./tag { Offer }

fn sales(notes: [Note]) -> List<Sale> {
  whole = History.of(notes, :weight)
  sales_in(whole, everyday_sightings(whole))
}

fn marked_down_on(days: [Int]) -> List<Sale> {
  sales(days.map(ago => seen(ago, 10, 2, offer: :marked_down)))
}

test "one sale that's seen on two trips counts once" {
  expect marked_down_on([40, 30, 19]) == [
    Sale { first: days_ago(40), last: days_ago(30) },
    Sale { first: days_ago(19), last: days_ago(19) },
  ]
}

test "an offer is a sale, and so is an unmarked price that's a tenth lower" {
  found = sales([
    seen(90, 10, 3),
    seen(70, 10, 2.70),
    seen(60, 10, 3),
    seen(50, 10, 2.71),
    seen(30, 10, 3, offer: :for_total(2, 5)),
  ])

  expect found.map(sale => sale.first) == [days_ago(70), days_ago(30)]
}

test "a cheaper store, a family size and the price before a rise aren't sales" {
  expect sales([seen(90, 10, 3), seen(60, 10, 2, store: "Depot")]).is_empty()
  expect sales([seen(90, 10, 3), seen(60, 40, 6)]).is_empty()
  expect sales([seen(90, 10, 2), seen(60, 10, 3), seen(30, 10, 3)]).is_empty()
}

test "a price that stays low stops being a sale" {
  regular = [seen(99, 10, 3), seen(92, 10, 3), seen(85, 10, 3)]
  lowered = [78, 71, 64, 30, 0].map(ago => seen(ago, 10, 2))
  expect sales(regular.list() + lowered) == [Sale { first: days_ago(78), last: days_ago(71) }]
}

test "the next sale is a median gap after the start of the last" {
  expect rhythm_of(marked_down_on([20])) is none
  expect rhythm_of(marked_down_on([140, 110, 50, 20, 15]))
    == Rhythm { gap: 30, next: days_ago(-10) }
  expect rhythm_of(marked_down_on([70, 40, 0])) == Rhythm { gap: 35, next: days_ago(-35) }
}

test "a sale that has outlasted the usual gap isn't overdue" {
  expect rhythm_of(marked_down_on([35, 21, 14, 7, 0])) == Rhythm { gap: 14, next: days_ago(-14) }
}

test "an offer that's noted over 10 days apart is a string of sales" {
  expect sales(birch_offer([30, 20, 10, 0])).is_empty()
  expect sales(birch_offer([33, 22, 11, 0])).size == 4
  expect sales(birch_offer([41, 31, 21, 11, 0])).map(sale => sale.first) == [days_ago(0)]
}

test "an everyday offer outlasts a new price for one, and a size that's copied in grams" {
  changed = seen(20, 454, 5.20, offer: :for_total(2, 9.50), unit: :gram, store: "Birch")
  expect sales(birch_offer([30, 10, 0]) + [changed]).is_empty()
}

test "a package of nearly the same size doesn't break an everyday offer's run" {
  offer = Offer.for_total(2, 9)
  weekly = [35, 28, 21, 14, 7, 0].map(ago => seen(ago, 450, 5, offer: offer, unit: :gram))

  // A pound is within 1% of both 450 g and 455 g, which aren't within 1% of each other.
  near = [seen(20, 1, 5, offer: offer, unit: :pound), seen(19, 455, 5, offer: offer, unit: :gram)]
  expect sales(weekly.list() + near.list()) == [Sale { first: days_ago(19), last: days_ago(19) }]
}

test "a store with an everyday offer can still have sales" {
  others = [
    seen(90, 1, 3, offer: :marked_down, unit: :pound, store: "Birch"),
    seen(60, 1, 5, offer: :for_total(2, 7), unit: :pound, store: "Birch"),
    seen(30, 2, 9, offer: :for_total(2, 9.50), unit: :pound, store: "Birch"),
  ]

  found = sales(birch_offer(every_week) + others.list())
  expect found == others.map(note => Sale { first: note.day, last: note.day })
}
