// How many to buy, why, and what they'll cost.
import time { Date }
import ../parts/habit_editor { HabitEditor }
import ../parts/words
import ../rules/advice { Advice, Situation, TypedStock }
import ../rules/item { Item }
import ../rules/ledger { Ledger }
import ../state/calendar
import ./price_form
import ./receipt { Receipt }

// These two are outside the view, since it goes away for a moment whenever a price is retyped.
var at_home: TypedStock? = none
var use_by: Date? = none

task forget_last_item {
  restart on price_form.item_key

  (@at_home, @use_by) = (none, none)
}

fn is_past(record: Ledger) -> Bool { record.latest().note.day < calendar.today }

fn situation_for(item: Item, record: Ledger) -> Situation? {
  note = record.latest().note
  Situation {
    day: note.day,
    tag: note.tag,
    habit: try item.habit,
    next_sale: record.rhythm()?.next,
    at_home: advice.stock_of(@at_home else 0.0, note.tag.size),
    use_by: @use_by,
  }
}

pub fn headline(item: Item, record: Ledger) -> Text {
  if is_past(record) { return "A past price" }
  given = situation_for(item, record)?.advise() else return "How many?"
  if given.count > 0 { return "Buy {given.count}" }
  if given.reason == :would_spoil { "Skip it" } else { "None needed" }
}

fn explain(given: Advice) -> Text {
  lasts = if given.days_supplied == 0 { "less than a day" } else { words.days(given.days_supplied) }
  match given.reason {
    :covers_wait if given.count == 0 => "What's at home will last {lasts}."
    :covers_wait => "You'll have enough for {lasts}."
    :completes_offer => "That completes the offer, and you'll have enough for {lasts}."
    :would_spoil if given.count == 0 => "Even one would spoil before you finished it."
    :would_spoil => "You'll have enough for {lasts}. Any more would spoil."
  }
}

pub view AdviceCard(item: Item, record: Ledger) {
  <section class="card stack advice" aria-label="How many to buy">
    <h2>{headline(item, record)}</h2>
    if is_past(record) {
      <p>"How many to buy is only worked out for a price that's dated today."</p>
    } else if situation_for(item, record) is some(situation) {
      if situation.advise() is some(given) {
        <p class="why">
          "{words.outlook(record.rhythm(), situation.day)} "
          if situation.days_to_sale() is none { "For now, plan on a week. " }
          {explain(given)}
        </p>
        <DayBars situation={situation} given={given}/>
        if given.count > 0 { <Receipt tag={situation.tag} count={given.count}/> }
        <div class="pair">
          <label>
            "Packs at home" <input inputmode="decimal" placeholder="0" value={edit @at_home}/>
          </label>
          <label>"Use-by date" <input type="date" value={edit @use_by}/></label>
        </div>
      } else {
        <p class="why">
          "This package is sold by {record.unit.measure.name}, and you gave your usage by "
          "{situation.habit.amount.measure().name}, so there's no telling how long it would last."
        </p>
      }
    }
    if item.name.is_empty() {
      <p>"Name the item to find out."</p>
    } else {
      <HabitEditor item={item} package={record.latest().note.tag.size}/>
    }
  </section>
}

view DayBars(situation: Situation, given: Advice) {
  // A shelf life of years would flatten the other bars, so it's left to run off the end.
  live scale = max(given.days_supplied, situation.days_to_cover()) * 5 / 4

  <dl class="bars">
    if situation.days_to_sale() is some(wait) {
      <DayBar label="Next sale" days={wait} scale={@scale} class="sale"/>
    }
    <DayBar label="Supply" days={given.days_supplied} scale={@scale} class="supply"/>
    <DayBar label="Keeps" days={situation.days_fresh()} scale={@scale}/>
  </dl>
}

view DayBar(label: Str, days: Int, scale: Int, ...div) {
  <div ...>
    <dt>{label}</dt>
    <dd
      class="bar"
      aria-hidden="true"
      style.width="{(F64(min(days, scale)) / F64(scale) * 100.0).round()}%"
    ></dd>
    <dd>{words.days(days)}</dd>
  </div>
}
