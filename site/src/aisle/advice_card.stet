// How many to buy, why, and what they'll cost.
import ../parts/habit_editor { HabitEditor }
import ../parts/words
import ../rules/advice { Advice, Situation }
import ../rules/quantity { Measure }
import ../rules/supply { Supply }
import ./guidance { Answer, Guidance, Obstacle, Plan }
import ./purchase_form { PurchaseForm }
import ./receipt { Receipt }
import ./tag_on_show { EntryFields }

pub fn headline(answer: Answer) -> Text {
  match answer {
    :past_price => "A past price"
    :no_count(_) => "How many?"
    :count(plan) if plan.advice.count > 0 => "Buy {plan.advice.count}"
    :count(plan) if plan.advice.reason is :would_spoil | :crowds_out => "Skip it"
    :count(_) => "None needed"
  }
}

fn explain(given: Advice) -> Text {
  lasts = if given.days_supplied == 0 { "less than a day" } else { words.days(given.days_supplied) }
  match given.reason {
    :covers_wait if given.count == 0 => "What's at home will last {lasts}."
    :covers_wait => "You'll have enough for {lasts}."
    :completes_offer => "That completes the offer, and you'll have enough for {lasts}."
    :would_spoil if given.count == 0 => "Even one would spoil before you finished it."
    :would_spoil => "You'll have enough for {lasts}. Any more would spoil."
    :crowds_out if given.count == 0 =>
      "You'd use the new one first, and some of what's at home would then spoil."
    :crowds_out =>
      "You'll have enough for {lasts}. With any more, some of what's at home would spoil."
  }
}

// Returns none for those that the pantry's line or the foot of the card already tells her of.
fn describe(obstacle: Obstacle, sold_by: Measure) -> Text? {
  match obstacle {
    :unnamed | :no_usage | :unknown_supply => none
    :usage_by(measure) => "This package is sold by {sold_by.name}, and you gave your usage by "
      + "{measure.name}, so there's no telling how long it would last."
    :packs_by(measure) => "This package is sold by {sold_by.name}, and you gave your packs at home "
      + "by {measure.name}, so they can't be added up."
    :unreadable(problem) => problem.message
  }
}

// `guidance` is none while the tag can't be read.
pub view AdviceCard(guidance: Guidance?) {
  live on_tag = if guidance is some(given) and given.can_buy { given.package } else { none }

  <section class="card stack advice" aria-label="How many to buy">
    if guidance is some(given) { <Count given={given}/> }
    <EntryFields on_tag={@on_tag}/>
    if guidance is some(given) {
      if given.can_buy { <PurchaseForm advised={given.count()}/> }
      if given.item.name.is_empty() {
        <p>"Name the item to find out."</p>
      } else {
        <HabitEditor item={given.item} package={given.package}/>
      }
    }
  </section>
}

view Count(given: Guidance) {
  <h2>{headline(given.answer)}</h2>
  if given.can_buy and given.uses_pantry { <InPantry stock={given.supply}/> }
  match given.answer {
    :past_price => <p>"How many to buy is only worked out for a price that's dated today."</p>
    :no_count(obstacles) => {
      for reason in obstacles.filter_map(one => describe(one, given.package.measure())) {
        <p class="why">{reason}</p>
      }
    }
    :count(plan) => <Reasons plan={plan}/>
  }
}

view Reasons(plan: Plan) {
  (situation, given) = (plan.situation, plan.advice)

  <p class="why">
    "{words.outlook(plan.rhythm, situation.day)} "
    if situation.days_to_sale() is none { "For now, plan on a week. " }
    if situation.is_plan_shortened() { "The price is high, so plan on a week. " }
    {explain(given)}
    if given.spoils_at_home { " Some of what's at home will spoil before you can use it." }
  </p>
  <DayBars situation={situation} given={given}/>
  if given.count > 0 { <Receipt tag={situation.tag} count={given.count}/> }
}

view InPantry(stock: Supply?) {
  <p class="in-pantry">
    if stock is some(found) and not found.lots.is_empty() {
      "Your pantry has {words.left(found)}."
      if found.spoiling() is some(amount) {
        " {words.rough(amount)} of that will spoil, and isn't counted."
      }
      if found.outlook is :unknown(reason) { " {words.unknown_supply(reason)}" }
    } else {
      "Your pantry has none."
    }
  </p>
}

view DayBars(situation: Situation, given: Advice) {
  // The next sale's bar has to fit, even when the plan stops short of it.
  live horizon = situation.days_to_sale() else situation.days_to_cover()

  // A shelf life of years would flatten the other bars, so it's left to run off the end.
  live scale = F64(max(given.days_supplied, @horizon)) * 1.25

  // What's at home may outlast the package on the shelf.
  live is_cut_short = situation.days_fresh() < situation.habit.keeps.days()

  <dl class="bars">
    if situation.days_to_sale() is some(wait) {
      <DayBar label="Next sale" days={wait} scale={@scale} class="sale"/>
    }
    <DayBar label="Supply" days={given.days_supplied} scale={@scale} class="supply"/>
    <DayBar
      label={if @is_cut_short { "Shelf use-by" } else { "Keeps" }}
      days={situation.days_fresh()}
      scale={@scale}
    />
  </dl>
}

view DayBar(label: Str, days: Int, scale: F64, ...div) {
  <div ...>
    <dt>{label}</dt>
    <dd
      class="bar"
      aria-hidden="true"
      style.width="{(min(F64(days) / scale, 1.0) * 100.0).round()}%"
    ></dd>
    <dd>{words.days(days)}</dd>
  </div>
}
