// How many to buy, why, and what they'll cost.
import ../parts/habit_editor { HabitEditor }
import ../parts/words
import ../rules/advice { Advice, Situation, Stock }
import ../rules/draft { Problem }
import ../rules/item { Habit, Item }
import ../rules/ledger { Ledger }
import ../rules/pantry { Packs }
import ../rules/quantity { Measure }
import ../rules/supply { Supply }
import ../state/calendar
import ./purchase_form { PurchaseForm }
import ./receipt { Receipt }
import ./tag_on_show { EntryFields }

fn is_past(ledger: Ledger) -> Bool { ledger.latest().note.day < calendar.today }

// Returns none until she has given her usage, what's at home is known, and any use-by date can be
// read.
fn situation_for(item: Item, ledger: Ledger) -> Situation? {
  note = ledger.latest().note
  at_home: Stock? = match tag_on_show.entries.at_home() {
    :unreadable => return none
    :zero | :trace(_) => none
    :packs(packs) => Stock.typed(packs)
    :blank => match Supply.of(item, note.day)?.outlook {
      none => none
      some(:known(usable)) => Stock.in_pantry(usable)
      some(:unknown(_)) => return none
    }
  }

  Situation {
    day: note.day,
    tag: note.tag,
    verdict: ledger.rank.verdict(),
    habit: try item.habit,
    next_sale: ledger.rhythm()?.next,
    at_home,
    use_by: tag_on_show.entries.use_by.as_use_by() catch _ { return none },
  }
}

pub fn headline(item: Item, ledger: Ledger) -> Text {
  if is_past(ledger) { return "A past price" }
  given = situation_for(item, ledger)?.advise() else return "How many?"
  if given.count > 0 { return "Buy {given.count}" }
  if given.reason is :would_spoil | :crowds_out { "Skip it" } else { "None needed" }
}

fn explain(given: Advice) -> Text {
  lasts = if given.days_supplied == 0 { "less than a day" } else { words.days(given.days_supplied) }
  match given.reason {
    :covers_wait if given.count == 0 => "What's at home will last {lasts}."
    :covers_wait => "You'll have enough for {lasts}."
    :completes_offer => "That completes the offer, and you'll have enough for {lasts}."
    :would_spoil if given.count == 0 => "Even one would spoil before you finished it."
    :would_spoil => "You'll have enough for {lasts}. Any more would spoil."
    :crowds_out if given.count == 0 =>
      "You'd use the new one first, and some of what's at home would then spoil."
    :crowds_out =>
      "You'll have enough for {lasts}. With any more, some of what's at home would spoil."
  }
}

fn can_buy(item: Item, ledger: Ledger) -> Bool { not is_past(ledger) and not item.name.is_empty() }

// `judged` is none while the tag can't be read.
pub view AdviceCard(judged: (Item, Ledger)?) {
  live on_tag = if judged is some((item, ledger)) and can_buy(item, ledger) {
    ledger.latest().note.tag.size
  } else {
    none
  }

  <section class="card stack advice" aria-label="How many to buy">
    if judged is some((item, ledger)) { <Count item={item} ledger={ledger}/> }
    <EntryFields on_tag={@on_tag}/>
    if judged is some((item, ledger)) {
      if can_buy(item, ledger) {
        <PurchaseForm advised={situation_for(item, ledger)?.advise()?.count}/>
      }
      if item.name.is_empty() {
        <p>"Name the item to find out."</p>
      } else {
        <HabitEditor item={item} package={ledger.latest().note.tag.size}/>
      }
    }
  </section>
}

view Count(item: Item, ledger: Ledger) {
  <h2>{headline(item, ledger)}</h2>
  if can_buy(item, ledger) and tag_on_show.entries.at_home() is :blank {
    <InPantry stock={Supply.of(item, calendar.today)}/>
  }
  if is_past(ledger) {
    <p>"How many to buy is only worked out for a price that's dated today."</p>
  } else if item.habit is some(habit) {
    if situation_for(item, ledger) is some(situation) and situation.advise() is some(given) {
      <p class="why">
        "{words.outlook(ledger.rhythm(), situation.day)} "
        if situation.days_to_sale() is none { "For now, plan on a week. " }
        if situation.is_plan_shortened() { "The price is high, so plan on a week. " }
        {explain(given)}
        if given.spoils_at_home { " Some of what's at home will spoil before you can use it." }
      </p>
      <DayBars situation={situation} given={given}/>
      if given.count > 0 { <Receipt tag={situation.tag} count={given.count}/> }
    } else {
      <Obstacles habit={habit} sold_by={ledger.unit.measure}/>
    }
  }
  if can_buy(item, ledger) and tag_on_show.entries.use_by.use_by_problem() is some(problem) {
    <p class="why">{problem.message}</p>
  }
}

view InPantry(stock: Supply?) {
  <p class="in-pantry">
    if stock is some(found) and not found.lots.is_empty() {
      "Your pantry has {words.left(found)}."
      if found.spoiling() is some(amount) {
        " {words.rough(amount)} of that will spoil, and isn't counted."
      }
      if found.outlook is :unknown(reason) { " {words.unknown_supply(reason)}" }
    } else {
      "Your pantry has none."
    }
  </p>
}

// Says why there's no count.
view Obstacles(habit: Habit, sold_by: Measure) {
  if habit.amount.measure() != sold_by {
    <p class="why">
      "This package is sold by {sold_by.name}, and you gave your usage by "
      "{habit.amount.measure().name}, so there's no telling how long it would last."
    </p>
  }
  match tag_on_show.entries.at_home() {
    :unreadable | :trace(none) => <p class="why">{Problem.half_a_recount.message}</p>
    :packs(Packs { size, .. }) | :trace(some(size)) if size.measure() != sold_by => <p class="why">
      "This package is sold by {sold_by.name}, and you gave your packs at home by "
      "{size.measure().name}, so they can't be added up."
    </p>
    else => {}
  }
}

view DayBars(situation: Situation, given: Advice) {
  // The next sale's bar has to fit, even when the plan stops short of it.
  live horizon = situation.days_to_sale() else situation.days_to_cover()

  // A shelf life of years would flatten the other bars, so it's left to run off the end.
  live scale = F64(max(given.days_supplied, @horizon)) * 1.25

  // What's at home may outlast the package on the shelf.
  live is_cut_short = situation.days_fresh() < situation.habit.keeps.days()

  <dl class="bars">
    if situation.days_to_sale() is some(wait) {
      <DayBar label="Next sale" days={wait} scale={@scale} class="sale"/>
    }
    <DayBar label="Supply" days={given.days_supplied} scale={@scale} class="supply"/>
    <DayBar
      label={if @is_cut_short { "Shelf use-by" } else { "Keeps" }}
      days={situation.days_fresh()}
      scale={@scale}
    />
  </dl>
}

view DayBar(label: Str, days: Int, scale: F64, ...div) {
  <div ...>
    <dt>{label}</dt>
    <dd
      class="bar"
      aria-hidden="true"
      style.width="{(min(F64(days) / scale, 1.0) * 100.0).round()}%"
    ></dd>
    <dd>{words.days(days)}</dd>
  </div>
}
