// The screen that she has open in the store.
import icons { Icon }
import ../frame { Frame }
import ../parts/shrink_notice { ShrinkNotice }
import ../parts/words
import ../rules/ledger { Ledger }
import ./advice_card { AdviceCard }
import ./guidance { JudgedTag }
import ./price_form { PriceForm }
import ./rank_card { RankCard }
import ./shelf_tag { ShelfTag }
import ./tag_on_show

view AisleScreen() at "/" in Frame {
  <title>"Price Book"</title>
  <h1>"Is it a good price?"</h1>
  <div class="aisle">
    <PriceForm>
      if tag_on_show.judged is some(tag) and tag_on_show.guidance is some(given) {
        <Gist ledger={tag.ledger} headline={advice_card.headline(given.answer)}/>
      }
    </PriceForm>
    <div id="appraisal" class="stack">
      if tag_on_show.judged is some(JudgedTag { item, ledger }) {
        <ShelfTag
          name={item.name}
          entry={ledger.latest()}
          unit={ledger.unit}
          is_saved={tag_on_show.is_saved}
        />
        if ledger.latest().shrink is some(shrink) { <ShrinkNotice shrink={shrink}/> }
      } else {
        <div class="empty">
          <Icon name={icons.scan_barcode}/>
          <h2>"Copy a shelf tag"</h2>
          <p>"Enter a size and a price to see the unit price, how it ranks and how many to buy."</p>
          <p>"For something that's weighed out, enter the price of 1 lb or 1 kg."</p>
        </div>
      }
      // The advice card's fields have to outlast a retyped price.
      <div class="cards" hidden={tag_on_show.judged is none}>
        if tag_on_show.judged is some(tag) { <RankCard item={tag.item} ledger={tag.ledger}/> }
        <AdviceCard guidance={tag_on_show.guidance}/>
      </div>
    </div>
  </div>
}

// On a phone the appraisal is below the form, so its gist shows where she's typing.
view Gist(ledger: Ledger, headline: Str) {
  <button type="button" class="gist plain" on.click={Window.scroll_to("appraisal")}>
    <span>
      <strong>{words.unit_price(ledger.latest(), ledger.unit)}</strong>
      " {words.verdict(ledger.rank.verdict())} · {headline}"
      if ledger.latest().shrink is not none { " · It has shrunk" }
    </span>
    <Icon name={icons.arrow_down}/>
  </button>
}
