// What's at home, with the shortest supply first.
import icons { Icon }
import locale
import ../frame { Frame }
import ../parts/habit_editor { HabitEditor }
import ../parts/picture { Picture }
import ../parts/words
import ../rules/supply { Holding, Supply }
import ../rules/trip
import ../state/books
import ../state/calendar
import ../state/pantry_changes
import ./lot_dialogs { AddLotDialog, CorrectLotDialog }

data Stocked { key id: Int, name: Text, supply: Supply }

fn all_stocked() -> List<Stocked> {
  var all = List<Stocked>()
  for id, item in books.current.items {
    all.push(Stocked { id, name: item.name, supply: Supply.of(item, calendar.today) else continue })
  }

  locale.sort_by(edit all, one => one.name)
  all.sorted_by(one => one.supply.days() else Int.max_value())
}

view PantryScreen() at "/pantry" in Frame {
  var is_adding = false
  live all = all_stocked()

  <title>"Pantry · Price Book"</title>
  <header>
    <h1>"Your pantry"</h1>
    <button class="primary" on.click={@is_adding = true}>
      <Icon name={icons.plus}/>"Add a lot"
    </button>
  </header>
  if @all.is_empty() {
    <div class="empty">
      <Icon name={icons.refrigerator}/>
      <p>
        "Add what you have at home, or record what you buy in the Aisle. It runs down as you use it."
      </p>
    </div>
  }
  <div class="cards">
    for one in @all { <StockedCard id={one.id} supply={one.supply}/> }
  </div>
  if @is_adding { <AddLotDialog on.close={@is_adding = false}/> }
}

view StockedCard(id: Int, supply: Supply) {
  var is_adding = false

  item = books.current.items.get(id) else return
  package = supply.lots.last()?.lot.size else item.latest_note()?.tag.size

  <section class="card stack stocked" aria-label={item.name}>
    <div class="title">
      <Picture name={item.name}/>
      <div>
        <h2><a href="/book/{id}">{item.name}</a></h2>
        <p class="left">
          if supply.lots.is_empty() { "It has run out" } else { "{words.left(supply)} left" }
        </p>
      </div>
      <span class="badge days" class.danger={supply.days() is some(days) and days < trip.low_days}>
        if supply.days() is some(days) { "{words.days(days)} of supply" } else { "Supply unknown" }
      </span>
    </div>
    if supply.outlook is :unknown(reason) { <p class="unknown">{words.unknown_supply(reason)}</p> }
    if supply.spoiling() is some(amount) {
      <p class="spoiling warning">"{words.rough(amount)} will spoil before you can use it."</p>
    }
    if not supply.lots.is_empty() {
      <ul class="list lots" aria-label="Lots of {item.name}">
        for held in supply.lots {
          <LotRow id={id} name={item.name} supply={supply} held={held}/>
        }
      </ul>
    }
    <HabitEditor item={item} package={package}/>
    <div class="row">
      <button class="small" aria-label="Add a lot of {item.name}" on.click={@is_adding = true}>
        "Add a lot"
      </button>
      <button
        class="small ghost end"
        aria-label="Take out {item.name}"
        on.click={pantry_changes.make(id, :take_out, "{item.name} taken out of the pantry")}
      >
        "Take out"
      </button>
    </div>
    if @is_adding {
      <AddLotDialog item_name={item.name} package={package} on.close={@is_adding = false}/>
    }
  </section>
}

view LotRow(id: Int, name: Str, supply: Supply, held: Holding) {
  var is_correcting = false

  fn remove() {
    pantry_changes.make(id, :remove_lot(held.id), "Lot of {name} removed")
  }

  lot = held.lot
  packs = supply.packs(lot.left, lot.size)
  left = words.rough(supply.rough(lot.left, lot.size.unit))

  <li>
    <div>
      <strong>{left}</strong>
      " ({words.about(packs)} × {lot.size.label()})"
      <small>
        "From {locale.date(lot.bought)}"
        if held.spoils_on is some(day) { ", spoils {locale.date(day)}" }
      </small>
    </div>
    <button
      class="icon ghost"
      aria-label="Correct {left} of {name}"
      on.click={@is_correcting = true}
    >
      <Icon name={icons.pencil}/>
    </button>
    <button class="icon ghost" aria-label="Remove {left} of {name}" on.click={remove()}>
      <Icon name={icons.trash_2}/>
    </button>
    if @is_correcting {
      <CorrectLotDialog
        id={id}
        lot={lot}
        packs={packs}
        on.empty={remove()}
        on.close={@is_correcting = false}
      />
    }
  </li>
}
