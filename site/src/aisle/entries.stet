// What she types beside one shelf tag. It's kept outside any view, so that it outlasts a correction
// of the tag and a look at another screen.
import editing { Draft }
import time { Date }
import ../parts/date_fields { LiveUseByField }
import ../parts/inputs { QuantityField }
import ../rules/date_draft { DateDraft }
import ../rules/draft { Problem }
import ../rules/pantry { Packs, TypedStock }
import ../rules/quantity { Quantity, TypedAmount, Unit }
import ../rules/stocking { Bought, Purchase }
import ../state/calendar

data TypedSize { amount: TypedAmount?, unit: Unit }

fn TypedSize.quantity(self) -> Quantity? { Quantity.typed(@amount, @unit) }

// A Draft can tell a blank field from a mistyped one, so a slip in the number doesn't lose the
// size.
data Entries {
  packs: Draft<TypedStock?> = Draft<TypedStock?>.blank(),
  size: TypedSize? = none,
  use_by: DateDraft = DateDraft {},
  bought: Draft<Bought?>? = none,  // It's none until she types her own number.
}

var typed = Entries {}
pub var tags_started = 0

// Any number, even 0, overrides the pantry.
pub live is_overridden = not @typed.packs.text().is_blank()
pub live packs_at_home: TypedStock? = if @is_overridden { @typed.packs.value() } else { 0.0 }

pub live size_at_home = @typed.size?.quantity()

pub fn start_tag() {
  @typed = Entries {}
  @tags_started += 1
}

// A purchase or a new day puts the numbers out of date, but not what's printed on the package.
pub fn keep_only_use_by() { @typed = Entries { use_by: @typed.use_by } }

task forget_overnight {
  restart on calendar.today

  keep_only_use_by()
}

// Returns the packs that she has typed, which are an empty list for 0, and none for a blank.
pub fn recount() -> List<Packs>? fails Problem {
  if not @is_overridden { return none }
  count = pantry.pack_count(@packs_at_home else fail Problem.half_a_recount) else return some([])
  some([Packs { count, size: @size_at_home else fail Problem.half_a_recount }])
}

pub fn use_by() -> Date? fails Problem { @typed.use_by.as_use_by() }

pub fn use_by_problem() -> Problem? {
  _ = use_by() catch found { return found }
  none
}

// A number of her own that can't be read doesn't fall back on the advice.
pub fn count_bought(advised: Bought?) -> Bought fails Problem {
  count = if @typed.bought is some(own) { own.value() } else { advised }
  count else fail Problem.no_count
}

pub fn purchase_of(count: Bought, size: Quantity) -> Purchase fails Problem {
  Purchase { count, size, use_by: use_by(), recount: recount() }
}

// The size comes and goes with the number, and only takes the tag's when it first comes.
fn follow_number(on_tag: Quantity) {
  if not @is_overridden {
    @typed.size = none
  } else if @typed.size is none {
    @typed.size = TypedSize { amount: on_tag.typed_amount(), unit: on_tag.unit }
  }
}

// Only its own field can hold a date that's half typed. So the fields are hidden, and not taken
// away, while there's no `on_tag` to buy, and each new tag gets new ones.
pub view PantryFields(on_tag: Quantity?) {
  <div class="pair" hidden={on_tag is none} key={@tags_started}>
    <label>
      "Packs at home"
      <input
        inputmode="decimal"
        placeholder="From pantry"
        value={edit @typed.packs}
        on.input={follow_number(on_tag else return)}
      />
    </label>
    if @typed.size is some(size) {
      <QuantityField label="Size of each" amount={edit size.amount} unit={edit size.unit}/>
    }
    <LiveUseByField class="use-by" typed={edit @typed.use_by}/>
  </div>
}

pub view CountField(advised: Bought?) {
  live wanted = @typed.bought else Draft.of(advised)
  var shown = @wanted

  task follow {
    restart on @wanted

    @shown = @wanted
  }

  <label>
    "I bought"
    <input inputmode="numeric" value={edit @shown} on.input={@typed.bought = @shown}/>
  </label>
}
