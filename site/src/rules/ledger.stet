// All that's been learned from one history, in the form that the screens show it.
import time { days_between }
import ./day_order { by_day, is_by_day }
import ./history { History, Rank }
import ./item { Note }
import ./quantity { Measure, Unit }
import ./runs { everyday_sightings, is_everyday }
import ./sales { Rhythm, Sale, is_sale_price, sales_among }
import ./shrinks { Shrink }
import ./tag { Offer }
import ./unit_price { UnitPrice, is_better_buy }

part ledger_proof

// `price` is for one of the ledger's units, with any offer taken in full, and `single_price` is the
// same for someone who buys just one package.
pub data Entry { note: Note, price: F64, single_price: F64, is_sale: Bool, shrink: Shrink? }

// Returns the offer to label it with. An everyday offer keeps its terms, but an everyday price
// isn't called a sale, even if she marked it as one.
pub fn Entry.shown_offer(self) -> Offer? {
  if @note.tag.offer is :regular { return none }
  if @is_sale or @note.tag.has_group_offer() { @note.tag.offer } else { none }
}

pub type Ledger {
  pub readonly unit: Unit,
  pub readonly entries: List<Entry>,
  pub readonly sales: List<Sale>,
  // These two hold the latest price against the ones before it.
  pub readonly rank: Rank,
  pub readonly earlier_low: Entry?,
} where entries.size > 0
  claim every entry in @entries { entry.note.tag.size.measure() == @unit.measure }
  claim is_by_day(@entries.map(entry => entry.note))
  claim sales.are_apart(@sales)

// Returns none if no note is in this measure. The `later` notes get no entries, but may show that
// a price or an offer was an everyday one, or that a package hadn't shrunk.
pub fn Ledger.of(notes: [Note], measure: Measure, later: [Note] = []) -> Ledger? {
  claim if result is some(ledger) { ledger.unit.measure == measure }
  claim (result is none) == not notes.any(note => note.tag.size.measure() == measure)

  spec in_order = history_in(notes, measure)
  spec known = notes + later
  claim if result is some(ledger) { are_entries_of(ledger.entries, in_order, known) }

  claim if result is some(ledger) { ledger.sales == sales_among(in_order, known) }
  claim if result is some(ledger) and in_order.last() is some(note) {
    is_ranked_among(ledger.rank, note, in_order[..in_order.size - 1])
      and is_lowest_of(ledger.earlier_low?.note, in_order[..in_order.size - 1])
  }

  whole = History.of(notes, measure)
  unit = try whole.unit()
  with_later = History.of(notes + later, measure)
  everyday = everyday_sightings(with_later)
  spec all = with_later.notes
  prove every note in whole.notes {
    everyday.has(note) == is_everyday(known, note) and everyday.has(note) == is_everyday(all, note)
  } by {
    prove known.has(note) and all.has(note)
    runs.stays_everyday(known, all, note)
    runs.stays_everyday(all, known, note)
  }

  proof sales.same_runs_give_same_sales(whole.notes, known, all)

  entries =
    List.filled_by(whole.notes.size, at => entry_at(whole, at, unit, everyday, with_later.notes))

  last = whole.notes.size - 1
  (rank, lowest) = compare(whole.notes[last], whole.notes[..last])
  Ledger {
    unit,
    sales: sales.sales_in(whole, everyday),
    rank,
    earlier_low: entries.first_where(entry => entry.note == lowest),
    entries,
  }
}

// Returns a note's rank among the others, and the lowest of those.
fn compare(note: Note, others: [Note]) -> (Rank, Note?) {
  proved require every other in others { other.tag.size.measure() == note.tag.size.measure() }
  claim is_ranked_among(result.0, note, others) and is_lowest_of(result.1, others)

  earlier = History.of(others, note.tag.size.measure())
  lowest = earlier.lowest()
  prove every other in earlier.notes {
    UnitPrice.best(other.tag).is_below(UnitPrice.best(note.tag))
        == is_better_buy(other.tag, note.tag)
      and UnitPrice.best(note.tag).is_below(UnitPrice.best(other.tag))
        == is_better_buy(note.tag, other.tag)
      and if lowest is some(low) { not is_better_buy(other.tag, low.tag) }
  } by {
    unit_price.below_means_better_buy(other.tag, note.tag)
    unit_price.below_means_better_buy(note.tag, other.tag)
    unit_price.below_means_better_buy(other.tag, (lowest else note).tag)
  }

  rank = earlier.rank(UnitPrice.best(note.tag))
  prove rank.cheaper == earlier.notes.count(other => is_better_buy(other.tag, note.tag))
  prove rank.dearer == earlier.notes.count(other => is_better_buy(note.tag, other.tag))
  prove is_lowest_of(lowest, earlier.notes)
  proof order_changes_no_rank(rank, lowest, note, earlier.notes, others)
  (rank, lowest)
}

fn entry_at(whole: History, at: Size, unit: Unit, everyday: Set<Note>, known: [Note]) -> Entry {
  proved require at < whole.notes.size and unit.measure == whole.measure
  claim result.note == whole.notes[at]
  claim result.is_sale
    == (not everyday.has(result.note) and is_sale_price(whole.notes[..at], result.note))

  note = whole.notes[at]
  Entry {
    note,
    price: UnitPrice.best(note.tag).per(unit),
    single_price: UnitPrice.single(note.tag).per(unit),
    is_sale: sales.is_sale(whole, at, everyday),
    shrink: shrinks.shrink_at(whole, at, known),
  }
}

// Returns the ledger as it stood on a note's day, with that note last. It's the same whether or
// not the note has been saved, so that a price is never ranked against itself.
pub fn Ledger.ending_with(note: Note, saved: [Note]) -> Ledger {
  spec others = rivals(note, saved)
  claim result.latest().note == note
  claim is_ranked_among(result.rank, note, others)
  claim is_lowest_of(result.earlier_low?.note, others)

  // The note counts as a sighting, and later ones only help to tell which are everyday.
  claim result.sales == sales_among(by_day(others) + [note], saved + [note])
  claim every entry in result.entries {
    not (entry.is_sale and is_everyday(saved + [note], entry.note))
  }

  var notes = saved.filter(other => other.day <= note.day and other != note)
  notes.push(note)
  later = saved.filter(other => other.day > note.day)
  proof note_comes_last(note, saved, notes)
  proof every_sighting_is_known(note, saved, notes + later)
  Ledger.of(notes, note.tag.size.measure(), later: later)
    else panic("the note is in its own measure")
}

// Returns the rank that `ending_with` gives, without the work of finding the sales and shrinks.
pub fn rank_of(note: Note, saved: [Note]) -> Rank {
  claim is_ranked_among(result, note, rivals(note, saved))

  proof rivals_are_kept(note, saved)
  earlier = saved.filter(other => other.day <= note.day and other != note)
  compare(note, earlier.filter(other => other.tag.size.measure() == note.tag.size.measure())).0
}

pub fn Ledger.latest(self) -> read Entry { @entries[@entries.size - 1] }

pub fn Ledger.lowest(self) -> Entry {
  if @earlier_low is some(entry) and @rank.cheaper > 0 { entry } else { @latest() }
}

pub fn Ledger.rhythm(self) -> Rhythm? {
  claim sales.is_rhythm_of(result, @sales)

  sales.rhythm_of(@sales)
}

// A smaller package reaches one store after another, and is listed only where it was first seen.
pub fn Ledger.shrinks(self) -> List<Shrink> {
  claim every shrink in result {
    any entry in @entries { entry.shrink == shrink }
  }

  var found = List<Shrink>()
  for entry in @entries {
    shrink = entry.shrink else continue
    if not found.any(known => known.after.tag.size.is_about(shrink.after.tag.size)) {
      found.push(shrink)
    }
  }

  found
}

// Returns the shrinks that account for one store's packages. Those are its own, and any that was
// first seen elsewhere before this store had the smaller size.
pub fn Ledger.shrinks_reaching(self, store: Str) -> List<Shrink> {
  claim every shrink in result {
    any entry in @entries { entry.shrink == shrink }
  }

  first_seen = @shrinks()
  var found = List<Shrink>()
  for entry in @entries {
    shrink = entry.shrink else continue
    if shrink.after.store == store
        or (first_seen.has(shrink) and not @had_size_before(store, shrink.after)) {
      found.push(shrink)
    }
  }

  found
}

fn Ledger.had_size_before(self, store: Str, note: Note) -> Bool {
  there = Note { ..note, store }
  @entries.any(entry => entry.note.day < note.day and entry.note.is_same_package(there))
}

// Returns the latest price at each store, with the cheapest first. If several packages were noted
// there on that day, it's the cheapest of those.
pub fn Ledger.by_store(self) -> List<Entry> {
  var latest = Map<Text, Entry>()
  for entry in @entries {
    edit kept = latest.get_or_insert(entry.note.store, entry)
    if entry.note.day > kept.note.day or entry.price < kept.price { kept = entry }
  }

  latest.values().sorted_by(entry => entry.price)
}
