// The list for the trip: what's running out, and where it's cheapest to buy.
import time { Date, days_between }
import ./advice { Situation }
import ./book { Book }
import ./item { Habit, Item, Note }
import ./ledger { Entry, Ledger, rank_of }
import ./quantity { Measure }
import ./scales { specks_in }
import ./shelf_prices { current_prices, is_current, is_deal_of_week, is_recent_deal }
import ./supply { Supply, Unknown, Usable }
import ./tag { Money, Packages, Tag }

part trip_spec

pub const low_days = 7

// How many to buy of the package in a note.
pub data Pick { note: Note, count: Packages }

pub fn Pick.bill(self) -> Money { @note.tag.bill(@count).total() }

// Why an item is listed apart.
pub type Excuse =
  | unknown_supply(Unknown)
  | no_price(Measure)
  | would_spoil
  | lasts_until_sale  // The next sale comes before it runs out, so the Aisle would say none.

pub type Need = buy(Pick) | apart(Excuse)

// Returns none unless the item belongs on the list.
pub fn need_of(item: Item, today: Date) -> Need? {
  spec outlook = Supply.of(item, today)?.outlook
  claim (result is none)
    == (outlook is none or (outlook is some(:known(usable)) and usable.days >= 7))

  // She's never told to buy more than she can use before it spoils.
  claim if result is some(:buy(pick)) {
    outlook is some(:known(usable))
      and item.habit is some(habit)
      and pick.count > 0
      and is_used_in_time(pick, habit, usable)
  }

  usable = match (try Supply.of(item, today)).outlook {
    :unknown(reason) => return :apart(:unknown_supply(reason))
    :known(found) => found
  }

  if usable.days >= low_days { return none }
  habit = item.habit else panic("a supply is only known with a usage")
  measure = habit.amount.measure()
  ledger = Ledger.of(item.notes, measure) else return :apart(:no_price(measure))
  next_sale = ledger.rhythm()?.next

  var picks = List<Pick>(), excuse = Excuse.lasts_until_sale
  for note in prices_to_try(ledger, today) {
    invariant every pick in picks { pick.count == 0 or is_used_in_time(pick, habit, usable) }

    situation = Situation {
      day: today,
      tag: note.tag,
      verdict: rank_of(Note { ..note, day: today }, item.notes).verdict(),
      habit,
      next_sale,
      at_home: :in_pantry(usable),
    }

    given = situation.advise() else panic("the price is in her usage's measure")
    proof unfold situation.is_used_within(given.count, habit.keeps.days())
    picks.push(Pick { note, count: given.count })
    if given.reason == :would_spoil { excuse = :would_spoil }
  }

  if find_best(picks) is some(at) { :buy(picks[at]) } else { :apart(excuse) }
}

fn find_best(picks: [Pick]) -> Int? {
  claim if result is some(at) { is_best(picks, at) } else { picks.all(pick => pick.count == 0) }

  var best: Int? = none
  for at, pick in picks {
    invariant if best is some(leader) {
      is_best(picks[..at], leader)
    } else {
      picks[..at].all(other => other.count == 0)
    }

    if pick.count == 0 or (best is some(leader) and picks[leader].is_cheaper_than(pick)) {
      continue
    }

    prove every i in 0..at { picks[i].count == 0 or not beats(picks[i], pick) } by {
      if best is some(leader) { cheaper_is_transitive(picks[i], picks[leader], pick) }
    }

    best = at
  }

  best
}

// It has the lower bill per unit bought.
fn Pick.is_cheaper_than(self, other: Pick) -> Bool {
  claim result == beats(self, other)

  other.note.tag.size.magnitude() * other.count * @bill().units
    < @note.tag.size.magnitude() * @count * other.bill().units
}

// Returns the prices from the earliest to the latest. A usual price keeps only an everyday offer.
fn prices_to_try(ledger: Ledger, today: Date) -> List<Note> {
  claim result == ledger.entries.flat_map(entry => prices_in(ledger, entry, today))

  entries = ledger.entries
  usual = current_prices(ledger, today)
  var notes = List<Note>()
  for at, entry in entries {
    invariant notes == entries[..at].flat_map(seen => prices_in(ledger, seen, today))

    note = entry.note
    prove every earlier in entries[..at] { days_between(note.day, earlier.note.day) <= 0 }
    prove still_holds(entries, entry, today)
      == (is_recent_deal(entry, today)
        and not entries[at..].any(later => supersedes(later.note, note)))
    if usual.has(at) {
      is_everyday_offer = not entry.is_sale and note.tag.has_group_offer()
      notes.push(
        if is_everyday_offer {
          note
        } else {
          Note { ..note, tag: Tag { ..note.tag, offer: :regular } }
        }
      )
    }

    if is_recent_deal(entry, today)
        and not entries[at..].any(later => supersedes(later.note, note)) {
      notes.push(note)
    }
  }

  notes
}

fn supersedes(later: Note, note: Note) -> Bool {
  days_between(note.day, later.day) > 0 and later.is_same_package(note)
}

pub data Errand { key id: Int, name: Text, pick: Pick }
pub data Excused { key id: Int, name: Text, excuse: Excuse }
pub data Stop { key store: Text, errands: List<Errand> }
pub data Trip { stops: List<Stop>, apart: List<Excused> }

pub fn Stop.total(self) -> Money { @errands.sum(errand => errand.pick.bill()) }

pub fn Trip.total(self) -> Money { @stops.sum(stop => stop.total()) }

pub fn Trip.of(given: Book, today: Date) -> Trip {
  var errands = List<Errand>(), apart = List<Excused>()
  for id, item in given.items {
    need = need_of(item, today) else continue
    match need {
      :buy(pick) => errands.push(Errand { id, name: item.name, pick })
      :apart(excuse) => apart.push(Excused { id, name: item.name, excuse })
    }
  }

  by_store = errands.group_by(errand => errand.pick.note.store)
  Trip { stops: by_store.map((store, there) => Stop { store, errands: there }), apart }
}
