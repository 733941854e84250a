// A note or a lot while it's being typed, when any part of it may be missing.
import time { Date }
import unicode
import ./date_draft { DateDraft }
import ./item { Note }
import ./pantry { Packs, TypedStock }
import ./quantity { Quantity, TypedAmount, Unit }
import ./stocking { NewLot }
import ./tag { GroupSize, Offer, PaidCount, Price, Tag, is_real_offer }

pub table OfferKind | label: Str {
  regular           | "None"
  marked_down       | "On sale"
  for_price_of      | "Some free"
  for_total         | "Bundle"
}

pub data NoteDraft {
  store: Text = "",
  day: DateDraft = DateDraft {},
  amount: TypedAmount? = none,
  unit: Unit = :ounce,
  price: Price? = none,
  kind: OfferKind = :regular,
  group: GroupSize? = 3,
  paid: PaidCount? = 2,
  total: Price? = none,
}

pub table Problem   | message: Str {
  no_item           | "Name the item."
  no_store          | "Name the store."
  no_size           | "Enter the package's size."
  no_packs          | "Enter how many packs are left."
  no_price          | "Enter the price of one package."
  no_count          | "Enter how many you bought."
  half_a_recount    | "Enter the number and the size of your packs at home."
  half_a_use_by     | "Finish the use-by date, or leave it out."
  short_use_by_year | "Enter the use-by date's year in full, as four digits."
  long_use_by_year  | "Check the year of the use-by date."
  half_a_day        | "Finish the date, with its year as four digits."
  half_an_offer     | "Finish the offer, or choose None."
  no_saving         | "That offer is no cheaper than buying them one at a time."
  future_day        | "That date hasn't come yet."
  ancient_day       | "Check the year of that date."
}

fn NoteDraft.offer(self) -> Offer? {
  match @kind {
    :regular => Offer.regular
    :marked_down => Offer.marked_down
    :for_price_of => Offer.for_price_of(try @group, try @paid)
    :for_total => Offer.for_total(try @group, try @total)
  }
}

// The store may still be blank, since a price can be judged without it.
pub fn NoteDraft.preview(self, today: Date) -> Note fails Problem {
  size = Quantity.typed(@amount, @unit) else fail Problem.no_size
  price = @price else fail Problem.no_price
  offer = @offer() else fail Problem.half_an_offer
  if not is_real_offer(offer, price) { fail Problem.no_saving }

  Note {
    day: @day.as_day_up_to(today),
    store: unicode.trim(@store),
    tag: Tag { size, price, offer },
  }
}

pub fn NoteDraft.finish(self, today: Date) -> Note fails Problem {
  if unicode.trim(@store).is_empty() { fail Problem.no_store }
  @preview(today)
}

pub fn NoteDraft.of(note: Note) -> NoteDraft {
  tag = note.tag
  plain = NoteDraft {
    store: note.store,
    day: DateDraft { date: note.day },
    amount: tag.size.typed_amount(),
    unit: tag.size.unit,
    price: tag.price,
  }

  match tag.offer {
    :regular => plain
    :marked_down => NoteDraft { ..plain, kind: :marked_down }
    :for_price_of(group, paid) => NoteDraft { ..plain, kind: :for_price_of, group, paid }
    :for_total(group, total) => NoteDraft { ..plain, kind: :for_total, group, total }
  }
}

pub data LotDraft {
  packs: TypedStock? = none,
  amount: TypedAmount? = none,
  unit: Unit = :ounce,
  day: DateDraft = DateDraft {},
  use_by: DateDraft = DateDraft {},
}

pub fn LotDraft.finish(self, today: Date) -> NewLot fails Problem {
  count = pantry.pack_count(@packs else fail Problem.no_packs) else fail Problem.no_packs
  size = Quantity.typed(@amount, @unit) else fail Problem.no_size
  NewLot {
    packs: Packs { count, size },
    bought: @day.as_day_up_to(today),
    use_by: @use_by.as_use_by(),
  }
}
