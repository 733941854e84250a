// The list for the trip, store by store.
import icons { Icon }
import locale
import router
import ../aisle/tag_on_show
import ../frame { Frame }
import ../parts/picture { Picture }
import ../parts/words
import ../rules/trip { Errand, Excuse, Stop, Trip }
import ../state/books
import ../state/calendar

fn alphabetical() -> Trip {
  var planned = Trip.of(books.current, calendar.today)
  locale.sort_by(edit planned.stops, stop => stop.store)
  for edit stop in planned.stops { locale.sort_by(edit stop.errands, errand => errand.name) }
  locale.sort_by(edit planned.apart, excused => excused.name)
  planned
}

fn explain(excuse: Excuse) -> Text {
  match excuse {
    :unknown_supply(reason) => words.unknown_supply(reason)
    :no_price(measure) => "It has no price by {measure.name} to try."
    :would_spoil => "Even one would spoil before you finished it."
    :lasts_until_sale => "What's at home will last until its next sale."
  }
}

view TripScreen() at "/trip" in Frame {
  live planned = alphabetical()

  <title>"Trip · Price Book"</title>
  <header>
    <h1>"Your list for the trip"</h1>
    if not @planned.stops.is_empty() {
      <p class="trip-total"><strong>{words.money(@planned.total())}</strong>" in all"</p>
    }
  </header>
  if @planned.stops.is_empty() and @planned.apart.is_empty() {
    <div class="empty">
      <Icon name={icons.list_checks}/>
      <p>"Nothing in your pantry has under 7 days of supply."</p>
      <a href="/pantry">"See the pantry"</a>
    </div>
  }
  <div class="cards">
    for stop in @planned.stops { <StopCard stop={stop}/> }
    if not @planned.apart.is_empty() {
      <section class="card stack apart">
        <h2>"Not counted"</h2>
        <ul class="list">
          for excused in @planned.apart {
            <li>
              <div>
                <a href="/book/{excused.id}">{excused.name}</a>
                <small>{explain(excused.excuse)}</small>
              </div>
            </li>
          }
        </ul>
      </section>
    }
  </div>
}

view StopCard(stop: Stop) {
  <section class="card stack stop" aria-label={stop.store}>
    <div class="heading">
      <h2>{stop.store}</h2>
      <strong class="number">{words.money(stop.total())}</strong>
    </div>
    <ul class="list">
      for errand in stop.errands { <ErrandRow errand={errand}/> }
    </ul>
  </section>
}

view ErrandRow(errand: Errand) {
  note = errand.pick.note
  has_offer = note.tag.offer is not :regular and errand.pick.count >= note.tag.group_size()

  <li>
    <button
      class="plain errand"
      on.click={
        tag_on_show.begin_at(errand.name, note.store, note.tag.size.unit)
        router.push("/")
      }
    >
      <Picture name={errand.name}/>
      <span class="what">
        <strong>{errand.name}</strong>
        <small>
          "{errand.pick.count} × {note.tag.size.label()} at {words.money(note.tag.price)}"
          if has_offer {
            " " <span class="badge warning">{words.offer(note.tag.offer)}</span>
          }
        </small>
      </span>
      <span class="number">{words.money(errand.pick.bill())}</span>
    </button>
  </li>
}
