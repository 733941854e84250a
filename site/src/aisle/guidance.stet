// What the Aisle makes of a tag and the entries beside it: a count, or else every reason that
// there's none. It's worked out once, and the views only put it into words.
import time { Date }
import ../rules/advice { Advice, Situation, Stock }
import ../rules/draft { Problem }
import ../rules/item { Item, Note }
import ../rules/ledger { Ledger }
import ../rules/quantity { Measure, Quantity }
import ../rules/sales { Rhythm }
import ../rules/supply { Supply }
import ./entries { Entries }

// The ledger ends with the tag, whether or not the item has it among its notes yet.
pub data JudgedTag { item: Item, ledger: Ledger }

pub fn JudgedTag.of(take item: Item, note: Note) -> JudgedTag {
  ledger = Ledger.ending_with(note, item.notes)
  JudgedTag { item, ledger }
}

pub fn JudgedTag.note(self) -> read Note { @ledger.latest().note }

pub type Obstacle =
  | unnamed
  | no_usage
  | usage_by(Measure)  // That isn't the package's measure.
  | packs_by(Measure)  // Nor is this.
  | unknown_supply
  | unreadable(Problem)

pub data Plan { situation: Situation, rhythm: Rhythm?, advice: Advice }

pub type Answer = past_price | no_count(List<Obstacle>) | count(Plan)

// `supply` is what the pantry has today. It's none unless `uses_pantry`, which means that she has
// typed no packs at home.
pub data Guidance {
  item: Item,
  package: Quantity,
  can_buy: Bool = false,
  uses_pantry: Bool = false,
  supply: Supply? = none,
  answer: Answer,
}

pub fn Guidance.of(tag: JudgedTag, entries: Entries, today: Date) -> Guidance {
  (item, day, package) = (tag.item, tag.note().day, tag.note().tag.size)
  if day < today { return Guidance { item, package, answer: :past_price } }

  can_buy = not item.name.is_empty()
  uses_pantry = entries.at_home() is :blank
  supply = if uses_pantry { Supply.of(item, today) } else { none }

  // A saved tag is counted on its own day, even if the device's date has since gone back.
  answer = answer_for(tag, entries, if day == today { supply } else { Supply.of(item, day) })
  Guidance { item, package, can_buy, uses_pantry, supply, answer }
}

fn answer_for(tag: JudgedTag, entries: Entries, supply: Supply?) -> Answer {
  (note, sold_by) = (tag.note(), tag.ledger.unit.measure)
  var date_obstacles = List<Obstacle>()
  use_by = entries.use_by.as_use_by() catch problem {
    date_obstacles.push(:unreadable(problem))
    none
  }

  habit = tag.item.habit else return :no_count(
    if tag.item.name.is_empty() { [:unnamed] } else { [:no_usage] + date_obstacles }
  )

  var obstacles = List<Obstacle>()
  if habit.amount.measure() != sold_by { obstacles.push(:usage_by(habit.amount.measure())) }

  var at_home: Stock? = none
  match entries.at_home() {
    :blank => match supply?.outlook {
      some(:known(usable)) => at_home = :in_pantry(usable)
      some(:unknown(_)) => obstacles.push(:unknown_supply)
      none => {}
    }
    :unreadable => obstacles.push(:unreadable(:half_a_recount))
    :zero => {}

    // Its size stops nothing by itself, but is named beside anything that does.
    :trace(size) => if not (obstacles + date_obstacles).is_empty() {
      obstacles += size_obstacles(size, sold_by)
    }
    :packs(packs) => {
      obstacles += size_obstacles(packs.size, sold_by)
      at_home = :typed(packs)
    }
  }

  obstacles += date_obstacles
  if not obstacles.is_empty() { return :no_count(obstacles) }

  rhythm = tag.ledger.rhythm()
  situation = Situation {
    day: note.day,
    tag: note.tag,
    verdict: tag.ledger.rank.verdict(),
    habit,
    next_sale: rhythm?.next,
    at_home,
    use_by,
  }

  advice = situation.advise() else panic("another measure is an obstacle")
  :count(Plan { situation, rhythm, advice })
}

fn size_obstacles(size: Quantity?, sold_by: Measure) -> List<Obstacle> {
  measure = size?.measure() else return [:unreadable(:half_a_recount)]
  if measure == sold_by { [] } else { [:packs_by(measure)] }
}

pub fn Guidance.count(self) -> Int? {
  if @answer is :count(plan) { plan.advice.count } else { none }
}
