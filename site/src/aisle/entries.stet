// What she types beside one shelf tag: her packs at home, its use-by date and how many she bought.
import editing { Draft }
import ../rules/date_draft { DateDraft }
import ../rules/draft { Problem }
import ../rules/pantry { Packs, TypedStock, pack_count }
import ../rules/quantity { Quantity, TypedAmount, Unit }
import ../rules/stocking { Bought, Purchase, Recount }

pub data TypedSize { amount: TypedAmount?, unit: Unit }

// Entries with a new `id` get new fields. Nothing else empties a date that's half typed, or keeps
// the second half of a double press off the next Record.
pub data Entries {
  id: Int = 0,
  // A Draft can tell a blank field from a mistyped one, so a slip in the number doesn't lose the
  // size.
  packs: Draft<TypedStock?> = Draft<TypedStock?>.blank(),
  size: TypedSize? = none,
  use_by: DateDraft = DateDraft {},
  bought: Draft<Bought?>? = none,  // It's none until she types her own number.
}

pub fn Entries.for_new_tag(self) -> Entries { Entries { id: @id + 1 } }

// A purchase or a new day puts the numbers out of date, but not what's printed on the package.
pub fn Entries.after_purchase(self) -> Entries { Entries { id: @id + 1, use_by: @use_by } }

pub fn Entries.on_new_day(self) -> Entries { Entries { id: @id, use_by: @use_by } }

// What her packs at home come to. Anything but a blank overrides the pantry.
pub type TypedPacks =
  | blank
  | unreadable
  | zero
  | trace(size: Quantity?)  // The number is over 0, but rounds to no packs.
  | packs(Packs)

pub fn Entries.at_home(self) -> TypedPacks {
  if @packs.text().is_blank() { return :blank }
  number = @packs.value() else return :unreadable
  if number == 0.0 { return :zero }
  size = if @size is some(typed) { Quantity.typed(typed.amount, typed.unit) } else { none }
  count = pack_count(number) else return :trace(size)
  :packs(Packs { count, size: size else return :unreadable })
}

// The size comes and goes with the number, and only takes the tag's when it first comes.
pub fn Entries.follow_number(edit self, on_tag: Quantity) {
  if @at_home() is :blank {
    @size = none
  } else if @size is none {
    @size = TypedSize { amount: on_tag.typed_amount(), unit: on_tag.unit }
  }
}

// A number of her own that can't be read doesn't fall back on the advice.
pub fn Entries.count_bought(self, advised: Bought?) -> Bought fails Problem {
  count = if @bought is some(own) { own.value() } else { advised }
  count else fail Problem.no_count
}

pub fn Entries.purchase_of(self, count: Bought, size: Quantity) -> Purchase fails Problem {
  use_by = @use_by.as_use_by()
  recount: Recount? = match @at_home() {
    :blank => none
    :unreadable => fail Problem.half_a_recount
    :zero | :trace(_) => Recount.none_left
    :packs(packs) => Recount.packs(packs)
  }

  Purchase { count, size, use_by, recount }
}
