import random
import ./examples {
  birch_offer, birch_price, butter, days_ago, milk, pounds, seen, stocked, today, usage,
}
import ./ledger { Ledger }
import ./tag { Offer, Price }

fn chosen(item: Item) -> (Text, Int, Money)? {
  :buy(pick) = try need_of(item, today) else return none
  (pick.note.store, pick.count, pick.bill())
}

// The household uses a pound a week, and has half a pound.
fn rice(notes: [Note]) -> Item {
  stocked(Item { name: "Rice", notes, habit: usage(pounds(1), 7) }, 0.5)
}

fn pound_at(store: Str, ago: Int, price: Price, offer: Offer = :regular) -> Note {
  seen(ago, 1, price, offer: offer, unit: :pound, store: store)
}

test "the lowest bill per unit wins, of the counts that won't spoil" {
  expect chosen(milk(10)) == ("Birch", 2, 3.00)
  expect chosen(milk(11)) == ("Cedar", 3, 3.60)
  expect chosen(milk(14)) == ("Alder", 1, 4.00)
  expect need_of(milk(3), today) == :apart(:would_spoil)
}

test "only a pantry item with under 7 days of supply is on the list" {
  expect chosen(stocked(butter(), 0.999)) == ("Alder", 7, 21.00)
  expect need_of(stocked(butter(), 1), today) is none and need_of(butter(), today) is none

  // There's plenty, but it spoils in six days.
  expect chosen(stocked(butter(), 9, use_by: days_ago(-6))) == ("Alder", 7, 21.00)
}

test "a sale holds for today and the six days before" {
  usual = [pound_at("Alder", 20, 5), pound_at("Birch", 20, 4)]
  expect chosen(rice(usual + [pound_at("Alder", 6, 3, offer: :marked_down)])) == ("Alder", 1, 3.00)
  expect chosen(rice(usual + [pound_at("Alder", 7, 3, offer: :marked_down)])) == ("Birch", 1, 4.00)
}

test "a sale is over once that package is noted at that store on a later day" {
  sale = [pound_at("Birch", 20, 4), pound_at("Alder", 4, 3, offer: :marked_down)]
  expect chosen(rice(sale + [seen(3, 454, 5, unit: :gram, store: "Alder")])) == ("Birch", 1, 4.00)
  for other in [pound_at("Alder", 4, 5), pound_at("Cedar", 3, 5), seen(3, 8, 5, store: "Alder")] {
    expect chosen(rice(sale + [other])) == ("Alder", 1, 3.00)
  }
}

test "an offer that has passed leaves the price of one, but an everyday offer stays" {
  hungry = usage(pounds(2), 7)
  expect chosen(Item { ..rice(birch_offer([8])), habit: hungry }) == ("Birch", 2, 10.00)
  expect chosen(Item { ..rice(birch_offer([43, 36, 29, 22, 15, 8])), habit: hungry })
    == ("Birch", 2, 9.50)
}

test "a store's price is its latest, unless that's over 90 days older than the newest" {
  expect chosen(rice([pound_at("Alder", 9, 2), pound_at("Alder", 8, 5)] + birch_price([30], 4)))
    == ("Birch", 1, 4.00)
  expect chosen(rice([pound_at("Alder", 100, 2)] + birch_price([10], 4))) == ("Alder", 1, 2.00)
  expect chosen(rice([pound_at("Alder", 101, 2)] + birch_price([10], 4))) == ("Birch", 1, 4.00)
}

test "a tie goes to the latest price, in whatever order they were entered" {
  notes = [pound_at("Alder", 9, 4), seen(2, 8, 2, store: "Birch"), pound_at("Cedar", 5, 4)]
  expect chosen(rice(if each(false, true) { notes } else { notes.reversed() }))
    == ("Birch", 1, 2.00)
}

test "a price is ranked as if it were typed today" {
  // Birch's is high beside the three sales, unless two dearer prices have been noted by today.
  for (cedar_days, count) in [([2, 1], 7), ([2, -1], 1), ([-2, -1], 1)] {
    dearer = cedar_days.map(ago => pound_at("Cedar", ago, 6))
    item = stocked(butter(also: birch_price([3], 4.75) + dearer), 0.5)
    expect chosen(item)?.1 == count
  }

  // Beside five sales and two dearer prices it's high, unless it ties with two notes of its own.
  // Today's note is the tag itself, so it's no tie.
  others = [231, 175].map(ago => pound_at("Alder", ago, 3, offer: :marked_down))
    + [2, 1].map(ago => pound_at("Cedar", ago, 6))
  for (birch_days, count) in [([4, 3], 7), ([4, 0], 1)] {
    item = stocked(butter(also: birch_price(birch_days, 4.75) + others), 0.5)
    expect chosen(item)?.1 == count
  }
}

test "an item that can't be priced or counted is listed apart, with the reason" {
  expect need_of(rice([]), today) == :apart(:no_price(:weight))
  expect need_of(rice(milk(10).notes), today) == :apart(:no_price(:weight))
  expect need_of(stocked(Item { name: "Jam" }, 9), today) == :apart(:unknown_supply(:no_usage))
  expect need_of(stocked(milk(10), 9), today) == :apart(:unknown_supply(:other_measure(:weight)))

  // The next sale is in two days, and she has enough for three.
  sales = [58, 28].map(ago => pound_at("Alder", ago, 3, offer: :marked_down))
  expect need_of(rice(sales), today) == :apart(:lasts_until_sale)
}

test "the list's count is the Aisle's for that tag today, given the same next sale" (seed: u32) {
  var dice = random.new(seed), notes = List<Note>()
  prices: List<Price> = [3, 4, 6]
  offers: List<Offer> = [:regular, :regular, :for_price_of(3, 2), :for_total(4, 11)]
  for _ in 0..dice.below(8) + 1 {
    store = if dice.below(2) == 0 { "Alder" } else { "Birch" }
    ago = dice.below(5) * 3 - 3
    notes.push(pound_at(store, ago, prices[dice.below(3)], offer: offers[dice.below(4)]))
  }

  item = stocked(butter(also: notes), 0.5)
  some(:buy(pick)) = need_of(item, today) else panic("she runs out before the next sale")
  some(:known(usable)) = Supply.of(item, today)?.outlook else panic("it's all by weight")
  typed = Ledger.ending_with(Note { ..pick.note, day: today }, item.notes)
  in_aisle = Situation {
    day: today,
    tag: pick.note.tag,
    verdict: typed.rank.verdict(),
    habit: item.habit else panic("butter has a usage"),
    next_sale: Ledger.of(item.notes, :weight)?.rhythm()?.next,
    at_home: :in_pantry(usable),
  }

  expect in_aisle.advise()?.count == pick.count
}
