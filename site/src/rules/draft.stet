// A note or a lot while it's being typed, when any part of it may be missing.
import time { Date }
import unicode
import ./item { Note }
import ./pantry { Packs, TypedStock }
import ./quantity { Quantity, TypedAmount, Unit }
import ./stocking { NewLot }
import ./tag { GroupSize, Offer, PaidCount, Price, Tag, is_real_offer }

pub table OfferKind | label: Str {
  regular           | "None"
  marked_down       | "On sale"
  for_price_of      | "Some free"
  for_total         | "Bundle"
}

// What's in a date field. A browser gives no text for a date that's half typed or doesn't exist.
pub data DateDraft { text: Text = "", is_unfinished: Bool = false }

pub fn DateDraft.is_blank(self) -> Bool { @text.is_empty() and not @is_unfinished }

// Returns none unless it's a whole date, with a year of four digits.
pub fn DateDraft.date(self) -> Date? {
  day = try Date.parse(@text)
  if @is_unfinished or day.year < 1000 { none } else { day }
}

pub fn DateDraft.use_by(self) -> Date? fails Problem {
  // Nothing that she has typed passes for no date at all.
  claim if succeeds { (result is none) == (@text == "" and not @is_unfinished) }

  if @is_blank() { return none }
  if @date() is some(day) { return day }
  if @is_unfinished { fail Problem.half_a_use_by }

  // A date field reads a year of "27" as 0027.
  fail if @text.starts_with("0") { Problem.short_use_by_year } else { Problem.long_use_by_year }
}

// A `day` of none stands for today, so a form that's left open overnight keeps up.
pub data NoteDraft {
  store: Text = "",
  day: Date? = none,
  is_day_unreadable: Bool = false,
  amount: TypedAmount? = none,
  unit: Unit = :ounce,
  price: Price? = none,
  kind: OfferKind = :regular,
  group: GroupSize? = 3,
  paid: PaidCount? = 2,
  total: Price? = none,
}

pub table Problem   | message: Str {
  no_item           | "Name the item."
  no_store          | "Name the store."
  no_size           | "Enter the package's size."
  no_packs          | "Enter how many packs are left."
  no_price          | "Enter the price of one package."
  no_count          | "Enter how many you bought."
  half_a_recount    | "Enter the number and the size of your packs at home."
  half_a_use_by     | "Finish the use-by date, or leave it out."
  short_use_by_year | "Enter the use-by date's year in full, as four digits."
  long_use_by_year  | "Check the year of the use-by date."
  half_a_day        | "Finish the date, with its year as four digits."
  half_an_offer     | "Finish the offer, or choose None."
  no_saving         | "That offer is no cheaper than buying them one at a time."
  future_day        | "That date hasn't come yet."
  ancient_day       | "Check the year of that date."
}

fn NoteDraft.offer(self) -> Offer? {
  match @kind {
    :regular => Offer.regular
    :marked_down => Offer.marked_down
    :for_price_of => Offer.for_price_of(try @group, try @paid)
    :for_total => Offer.for_total(try @group, try @total)
  }
}

// The store may still be blank, since a price can be judged without it.
pub fn NoteDraft.preview(self, today: Date) -> Note fails Problem {
  size = Quantity.typed(@amount, @unit) else fail Problem.no_size
  price = @price else fail Problem.no_price
  offer = @offer() else fail Problem.half_an_offer
  if not is_real_offer(offer, price) { fail Problem.no_saving }
  if @is_day_unreadable { fail Problem.half_a_day }

  Note { day: day_up_to(today, @day), store: unicode.trim(@store), tag: Tag { size, price, offer } }
}

fn day_up_to(today: Date, typed: Date?) -> Date fails Problem {
  day = typed else today
  if day > today { fail Problem.future_day }

  // A date field reads a year of "27" as the year 27.
  if day.year < 1000 { fail Problem.ancient_day }

  day
}

pub fn NoteDraft.finish(self, today: Date) -> Note fails Problem {
  if unicode.trim(@store).is_empty() { fail Problem.no_store }
  @preview(today)
}

pub fn NoteDraft.of(note: Note) -> NoteDraft {
  tag = note.tag
  plain = NoteDraft {
    store: note.store,
    day: note.day,
    amount: tag.size.typed_amount(),
    unit: tag.size.unit,
    price: tag.price,
  }

  match tag.offer {
    :regular => plain
    :marked_down => NoteDraft { ..plain, kind: :marked_down }
    :for_price_of(group, paid) => NoteDraft { ..plain, kind: :for_price_of, group, paid }
    :for_total(group, total) => NoteDraft { ..plain, kind: :for_total, group, total }
  }
}

pub data LotDraft {
  packs: TypedStock? = none,
  amount: TypedAmount? = none,
  unit: Unit = :ounce,
  day: Date? = none,
  is_day_unreadable: Bool = false,
  use_by: Date? = none,
}

pub fn LotDraft.finish(self, today: Date) -> NewLot fails Problem {
  count = pantry.pack_count(@packs else fail Problem.no_packs) else fail Problem.no_packs
  size = Quantity.typed(@amount, @unit) else fail Problem.no_size
  if @is_day_unreadable { fail Problem.half_a_day }
  NewLot { packs: Packs { count, size }, bought: day_up_to(today, @day), use_by: @use_by }
}
