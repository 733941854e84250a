// How many to buy, why, and what they'll cost.
import browser
import editing { Draft }
import ../parts/habit_editor { HabitEditor }
import ../parts/inputs { QuantityField, date_typed }
import ../parts/words
import ../rules/advice { Advice, Situation, Stock }
import ../rules/draft { DateDraft, Problem }
import ../rules/item { Habit, Item }
import ../rules/ledger { Ledger }
import ../rules/pantry { Packs, TypedStock }
import ../rules/quantity { Measure, Quantity, TypedAmount, Unit }
import ../rules/stocking { Bought, Purchase }
import ../rules/supply { Supply }
import ../state/books
import ../state/calendar
import ./price_form
import ./purchase_form { PurchaseForm }
import ./receipt { Receipt }

data TypedSize { amount: TypedAmount?, unit: Unit }

fn TypedSize.quantity(self) -> Quantity? { Quantity.typed(@amount, @unit) }

// These are outside the view, since it goes away for a moment whenever a price is retyped. A Draft
// can tell a blank field from a mistyped one, so a slip in the number doesn't lose the size.
var typed_packs = Draft<TypedStock?>.blank()
var typed_size: TypedSize? = none
var use_by = DateDraft {}

// Any number, even 0, overrides the pantry.
live is_overridden = not @typed_packs.text().is_blank()
live packs_at_home: TypedStock? = if @is_overridden { @typed_packs.value() } else { 0.0 }

live size_at_home = @typed_size?.quantity()

task forget_last_item {
  restart on price_form.item_key, books.is_sample

  forget_packs()
  @use_by = DateDraft {}
}

pub fn forget_packs() {
  (@typed_packs, @typed_size) = (Draft<TypedStock?>.blank(), none)
}

// Returns the packs that she has typed, which are an empty list for 0, and none for a blank.
fn recount() -> List<Packs>? fails Problem {
  if not @is_overridden { return none }
  count = pantry.pack_count(@packs_at_home else fail Problem.half_a_recount) else return some([])
  some([Packs { count, size: @size_at_home else fail Problem.half_a_recount }])
}

pub fn purchase_of(count: Bought, size: Quantity) -> Purchase fails Problem {
  Purchase { count, size, use_by: @use_by.use_by(), recount: recount() }
}

// The size comes and goes with the number, and only takes the tag's when it first comes.
fn follow_number(on_tag: Quantity) {
  if @typed_packs.text().is_blank() {
    @typed_size = none
  } else if @typed_size is none {
    @typed_size = TypedSize { amount: on_tag.typed_amount(), unit: on_tag.unit }
  }
}

fn use_by_problem() -> Problem? {
  _ = @use_by.use_by() catch found { return found }
  none
}

fn is_past(record: Ledger) -> Bool { record.latest().note.day < calendar.today }

// Returns none until she has given her usage, what's at home is known, and any use-by date can be
// read.
fn situation_for(item: Item, record: Ledger) -> Situation? {
  note = record.latest().note
  at_home: Stock? = if (recount() catch _ { return none }) is some(typed) {
    typed.first().map(packs => Stock.typed(packs))
  } else if Supply.of(item, note.day) is some(stock) {
    :known(usable) = stock.outlook else return none
    Stock.in_pantry(usable)
  } else {
    none
  }

  Situation {
    day: note.day,
    tag: note.tag,
    verdict: record.rank.verdict(),
    habit: try item.habit,
    next_sale: record.rhythm()?.next,
    at_home,
    use_by: @use_by.use_by() catch _ { return none },
  }
}

pub fn headline(item: Item, record: Ledger) -> Text {
  if is_past(record) { return "A past price" }
  given = situation_for(item, record)?.advise() else return "How many?"
  if given.count > 0 { return "Buy {given.count}" }
  if given.reason == :would_spoil { "Skip it" } else { "None needed" }
}

fn explain(given: Advice) -> Text {
  lasts = if given.days_supplied == 0 { "less than a day" } else { words.days(given.days_supplied) }
  match given.reason {
    :covers_wait if given.count == 0 => "What's at home will last {lasts}."
    :covers_wait => "You'll have enough for {lasts}."
    :completes_offer => "That completes the offer, and you'll have enough for {lasts}."
    :would_spoil if given.count == 0 => "Even one would spoil before you finished it."
    :would_spoil => "You'll have enough for {lasts}. Any more would spoil."
  }
}

pub view AdviceCard(item: Item, record: Ledger) {
  live can_buy = not is_past(record) and not item.name.is_empty()

  <section class="card stack advice" aria-label="How many to buy">
    <h2>{headline(item, record)}</h2>
    if @can_buy and not @is_overridden {
      <InPantry stock={Supply.of(item, calendar.today)}/>
    }
    if is_past(record) {
      <p>"How many to buy is only worked out for a price that's dated today."</p>
    } else if item.habit is some(habit) {
      if situation_for(item, record) is some(situation) and situation.advise() is some(given) {
        <p class="why">
          "{words.outlook(record.rhythm(), situation.day)} "
          if situation.days_to_sale() is none { "For now, plan on a week. " }
          if situation.is_plan_shortened() { "The price is high, so plan on a week. " }
          {explain(given)}
          if given.spoils_at_home { " Some of what's at home will spoil before you can use it." }
        </p>
        <DayBars situation={situation} given={given}/>
        if given.count > 0 { <Receipt tag={situation.tag} count={given.count}/> }
      } else {
        <Obstacles habit={habit} sold_by={record.unit.measure}/>
      }
    }
    if @can_buy {
      if use_by_problem() is some(problem) { <p class="why">{problem.message}</p> }
      <PantryFields on_tag={record.latest().note.tag.size}/>
      <PurchaseForm advised={situation_for(item, record)?.advise()?.count}/>
    }
    if item.name.is_empty() {
      <p>"Name the item to find out."</p>
    } else {
      <HabitEditor item={item} package={record.latest().note.tag.size}/>
    }
  </section>
}

view InPantry(stock: Supply?) {
  <p class="in-pantry">
    if stock is some(found) and not found.lots.is_empty() {
      "Your pantry has {words.left(found)}."
      if found.spoiling() is some(amount) {
        " {words.rough(amount)} of that will spoil, and isn't counted."
      }
      if found.outlook is :unknown(reason) { " {words.unknown_supply(reason)}" }
    } else {
      "Your pantry has none."
    }
  </p>
}

// Says why there's no count.
view Obstacles(habit: Habit, sold_by: Measure) {
  if habit.amount.measure() != sold_by {
    <p class="why">
      "This package is sold by {sold_by.name}, and you gave your usage by "
      "{habit.amount.measure().name}, so there's no telling how long it would last."
    </p>
  }
  if @packs_at_home != 0.0 {
    if @packs_at_home is none or @size_at_home is none {
      <p class="why">{Problem.half_a_recount.message}</p>
    } else if @size_at_home is some(size) and size.measure() != sold_by {
      <p class="why">
        "This package is sold by {sold_by.name}, and you gave your packs at home by "
        "{size.measure().name}, so they can't be added up."
      </p>
    }
  }
}

view PantryFields(on_tag: Quantity) {
  <div class="pair">
    <label>
      "Packs at home"
      <input
        inputmode="decimal"
        placeholder="From pantry"
        value={edit @typed_packs}
        on.input={follow_number(on_tag)}
      />
    </label>
    if @typed_size is some(size) {
      <QuantityField label="Size of each" amount={edit size.amount} unit={edit size.unit}/>
    }
    <label>
      "Use-by date"
      <input
        type="date"
        aria-invalid={use_by_problem() is not none}
        value={edit @use_by.text}
        on.mount={@use_by.is_unfinished = false}
        on.input={@use_by = date_typed(browser.event_of(event.handle))}
        on.keyup={@use_by = date_typed(browser.event_of(event.handle))}
        on.blur={@use_by = date_typed(browser.event_of(event.handle))}
      />
    </label>
  </div>
}

view DayBars(situation: Situation, given: Advice) {
  // The next sale's bar has to fit, even when the plan stops short of it.
  live horizon = situation.days_to_sale() else situation.days_to_cover()

  // A shelf life of years would flatten the other bars, so it's left to run off the end.
  live scale = F64(max(given.days_supplied, @horizon)) * 1.25

  // What's at home may outlast the package on the shelf.
  live is_cut_short = situation.days_fresh() < situation.habit.keeps.days()

  <dl class="bars">
    if situation.days_to_sale() is some(wait) {
      <DayBar label="Next sale" days={wait} scale={@scale} class="sale"/>
    }
    <DayBar label="Supply" days={given.days_supplied} scale={@scale} class="supply"/>
    <DayBar
      label={if @is_cut_short { "Shelf use-by" } else { "Keeps" }}
      days={situation.days_fresh()}
      scale={@scale}
    />
  </dl>
}

view DayBar(label: Str, days: Int, scale: F64, ...div) {
  <div ...>
    <dt>{label}</dt>
    <dd
      class="bar"
      aria-hidden="true"
      style.width="{(min(F64(days) / scale, 1.0) * 100.0).round()}%"
    ></dd>
    <dd>{words.days(days)}</dd>
  </div>
}
