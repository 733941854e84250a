// The shelf tag that the store should have printed, with the unit price in large type.
import ../parts/words
import ../rules/ledger { Entry }
import ../rules/quantity { Unit }

pub view ShelfTag(name: Str, entry: Entry, unit: Unit, is_saved: Bool) {
  live tag = entry.note.tag

  <section class="shelf-tag" aria-label="Unit price">
    <div class="unit-side">
      <small>"Unit price"</small>
      <p class="unit-price"><strong>{words.rate(entry.price)}</strong>" {words.per(unit)}"</p>
      if @tag.has_group_offer() {
        <p class="condition">
          "in multiples of {@tag.group_size()}, otherwise {words.rate(entry.single_price)}"
        </p>
      }
    </div>
    <div class="product-side">
      <h2>
        if name.is_empty() { "This package" } else { {name} }
      </h2>
      <p class="package">"{@tag.size.label()} for {words.money(@tag.price)}"</p>
      if entry.shown_offer() is some(offer) { <p class="offer">{words.offer(offer)}</p> }
      <div class="barcode" aria-hidden="true"></div>
    </div>
    <div role="status">
      if is_saved { <span class="stamp">"Saved"</span> }
    </div>
  </section>
}
