import random
import time { days_between }
import ./examples { seen }
import ./quantity { Amount }
import ./tag { Offer, Price }

const saved = [
  seen(60, 20, 5),
  seen(40, 1, 2, offer: :marked_down, unit: :pound),
  seen(20, 16, 8),
  seen(10, 4, 1, unit: :piece),
]

test "a ledger quotes each price in one unit, and marks the sales and shrinks" {
  ledger = Ledger.of(saved, :weight) else panic("there are weights")
  expect ledger.entries.map(entry => entry.price) == [0.25, 0.125, 0.5]
  expect ledger.entries.map(entry => entry.is_sale) == [false, true, false]
  expect ledger.shrinks().map(shrink => shrink.after) == [saved[1]]
  expect ledger.lowest().note == saved[1]
  expect Ledger.of(saved, :volume) is none
}

test "a note is ranked neither against itself nor against later days" {
  ledger = Ledger.ending_with(saved[1], saved)
  expect ledger.rank == Rank { cheaper: 0, same: 0, dearer: 1 }
  expect ledger.latest().note == saved[1] and ledger.lowest().note == saved[1]
}

test "a note's rank by itself is the one in its ledger" (notes: List<Note>, note: Note) {
  for known in [notes, notes + [note], notes + saved] {
    for tried in known + [note] {
      expect rank_of(tried, known) == Ledger.ending_with(tried, known).rank
    }
  }
}

test "notes in other measures change nothing" (notes: List<Note>, note: Note) {
  alike = notes.filter(other => other.tag.size.unit.measure == note.tag.size.unit.measure)
  expect Ledger.ending_with(note, notes) == Ledger.ending_with(note, alike)
}

test "each store is listed by the best price of its latest day" {
  notes = [seen(30, 10, 1), seen(9, 20, 6), seen(9, 10, 4), seen(20, 10, 2, store: "Depot")]
  ledger = Ledger.of(notes, :weight) else panic("there are weights")
  expect ledger.by_store().map(entry => entry.note) == [notes[3], notes[1]]
}

test "a shrink that reaches two stores is listed once" {
  notes = [
    seen(40, 10, 3),
    seen(30, 10, 3, store: "Depot"),
    seen(20, 9, 3),
    seen(9, 9, 3, store: "Depot"),
  ]
  expect Ledger.ending_with(notes[3], notes).shrinks().map(shrink => shrink.after) == [notes[2]]
}

// There are few of each thing, so that drawn notes often share a store, a package and an offer.
type Shop = alder | birch

// `large` is within 1% of the two after it, which aren't within 1% of each other.
table Package | ounces: Amount {
  small       | 8
  large       | 16
  lighter     | 15.9
  heavier     | 16.1
}

table Deal | price: Price | offer: Offer {
  usual    | 5            | :regular
  quiet    | 4            | :regular
  flagged  | 4            | :marked_down
  marked   | 3            | :marked_down
  free     | 5            | :for_price_of(3, 2)
  bundle   | 5            | :for_total(2, 9)
  better   | 5            | :for_total(2, 8)
}

type DaysAgo = Int where 0 <= it <= 150
type Gap = Int where 7 <= it <= 11
type ShortGap = Int where 1 <= it <= 10
type Gaps = List<Gap> where it.size <= 8

// One tag, seen on a string of trips.
data Trips { shop: Shop, package: Package, deal: Deal, start: DaysAgo, gaps: Gaps }
type Shopping = List<Trips> where it.size <= 8

fn Trips.note(self, ago: Int, offer: Offer) -> Note {
  seen(ago, @package.ounces, @deal.price, offer: offer, store: @shop.name)
}

fn Trips.notes(self) -> List<Note> {
  List.filled_by(@gaps.size + 1, i => @note(@start - @gaps[..i].sum(gap => Int(gap)), @deal.offer))
}

fn labeled_as_sales(ledger: Ledger) -> List<Note> {
  ledger.entries.filter(entry => entry.is_sale).map(entry => entry.note)
}

test "an everyday offer changes no sale, nor when the next is expected" (
  shopping: Shopping,
  place: Trips,
  gap: ShortGap,
  length: DaysAgo,
  is_bundle: Bool,
) {
  others = shopping.flat_map(trips => trips.notes())
  offer: Offer = if is_bundle { :for_total(2, 5) } else { :for_price_of(2, 1) }
  run = List.filled_by((28 + length) / gap + 2, i => place.note(place.start - i * gap, offer))

  before = Ledger.of(others, :weight) else return
  after = Ledger.of(run + others, :weight) else panic("there are weights")
  expect after.sales == before.sales and after.rhythm() == before.rhythm()
  expect labeled_as_sales(after) == labeled_as_sales(before)
}

test "another store's everyday price changes no sale, whichever sightings are marked" (
  shopping: Shopping,
  start: DaysAgo,
  seed: u32,
) {
  // The price is cut from $6, and stays down for at least 29 days.
  var dice = random.new(seed), ago: Int = start
  var run: List<Note> = [seen(start + 1, 16, 6, store: "cedar")]
  end = start - 29 - dice.below(60)
  loop {
    offer: Offer = if dice.below(2) == 0 { :regular } else { :marked_down }
    run.push(seen(ago, 16, 4, offer: offer, store: "cedar"))
    if ago <= end { break }
    ago -= dice.below(10) + 1
  }

  others = shopping.flat_map(trips => trips.notes())
  before = Ledger.of(others, :weight) else return
  after = Ledger.of(run + others, :weight) else panic("there are weights")
  expect after.sales == before.sales and after.rhythm() == before.rhythm()
  expect labeled_as_sales(after) == labeled_as_sales(before)
}

// What has to stay the same along a run.
fn terms(note: Note) -> Text {
  match note.tag.offer {
    :regular | :marked_down => "{note.tag.price}"
    :for_price_of(group, paid) => "{group} for the price of {paid}"
    :for_total(group, total) => "{group} for {total}"
  }
}

fn is_same_package(a: Note, b: Note) -> Bool {
  a.store == b.store and (a.tag.size.amount - b.tag.size.amount).units.abs() <= 100
}

fn is_next_sighting(a: Note, b: Note) -> Bool {
  is_same_package(a, b) and days_between(a.day, b.day) is 1..=10 and terms(a) == terms(b)
}

// This is the rule at its slowest: spread out from one sighting, and see how far that reaches.
fn is_everyday_by_model(note: Note, notes: [Note]) -> Bool {
  in_order = notes.sorted_by(other => other.day)
  var back: List<Note> = [note], on: List<Note> = [note]
  for other in reverse in_order {
    if back.any(reached => is_next_sighting(other, reached)) { back.push(other) }
  }

  for other in in_order {
    if on.any(reached => is_next_sighting(reached, other)) { on.push(other) }
  }

  days_between(back[back.size - 1].day, on[on.size - 1].day) > 28
}

// A drop is measured from the unmarked prices, whether or not they're everyday ones.
fn looks_reduced_by_model(note: Note, earlier: [Note]) -> Bool {
  if note.tag.offer is not :regular { return true }
  unmarked = earlier.filter(other => other.tag.offer is :regular and is_same_package(other, note))
  compared = unmarked.last_items(3)
  undercut = compared.count(
    other => note.tag.price.units * other.tag.size.amount.units * 10
      <= other.tag.price.units * note.tag.size.amount.units * 9
  )

  undercut > 0 and undercut >= compared.size - undercut
}

test "a drop or an offer is a sale unless it's an everyday one, whichever note is being judged" (
  shopping: Shopping,
  pick: u8,
) {
  notes = shopping.flat_map(trips => trips.notes())
  if notes.is_empty() { return }
  typed = notes[Int(pick) % notes.size]
  var earlier = List<Note>()
  for entry in Ledger.ending_with(typed, notes.filter(note => note != typed)).entries {
    expect entry.is_sale
      == (looks_reduced_by_model(entry.note, earlier)
        and not is_everyday_by_model(entry.note, notes))
    earlier.push(entry.note)
  }
}

test "one tag on packages of nearly one size is told apart as the model does" (seed: u32) {
  offer = each(Offer.for_total(2, 9), Offer.marked_down)
  var dice = random.new(seed), notes = List<Note>()
  for _ in 0..16 {
    package = Package.all[dice.below(3) + 1]
    notes.push(seen(dice.below(50), package.ounces, 5, offer: offer))
  }

  ledger = Ledger.of(notes, :weight) else panic("there are weights")
  for entry in ledger.entries {
    expect entry.is_sale == not is_everyday_by_model(entry.note, notes)
  }
}

test "a tag of any date is judged in the aisle as it will be in the book" (seed: u32) {
  sizes: List<Amount> = [12, 14, 15.9, 16]
  var dice = random.new(seed), notes = List<Note>()
  for _ in 0..12 {
    (deal, shop) = (Deal.all[dice.below(Deal.all.size)], Shop.all[dice.below(2)])
    typed =
      seen(dice.below(40), sizes[dice.below(4)], deal.price, offer: deal.offer, store: shop.name)
    if notes.has(typed) { continue }
    in_aisle = Ledger.ending_with(typed, notes)
    notes.push(typed)
    in_book = Ledger.of(notes, :weight) else panic("there are weights")
    expect in_book.entries.has(in_aisle.latest())
  }
}
