// The latest price at each store.
import locale
import ../rules/ledger { Ledger }
import ../state/calendar
import ./words

pub view StorePrices(ledger: Ledger) {
  <ul class="list stores" aria-label="Latest at each store">
    for entry in ledger.by_store() key entry.note.store {
      <li>
        <div>
          if entry.note.store.is_empty() { "Here" } else { {entry.note.store} }
          <small>
            {locale.relative_date(entry.note.day, calendar.today)}
            if entry.is_sale { ", on sale" }
          </small>
        </div>
        <span class="number">{words.unit_price(entry, ledger.unit)}</span>
      </li>
    }
  </ul>
}
