// The screen that she has open in the store.
import ../frame { Frame }
import ../parts/shrink_notice { ShrinkNotice }
import ../rules/item { Item, Note }
import ../rules/ledger { Ledger }
import ./advice_card { AdviceCard }
import ./price_form { PriceForm }
import ./rank_card { RankCard }
import ./shelf_tag { ShelfTag }

view AisleScreen() at "/" in Frame {
  <title>"Price Book"</title>
  <header>
    <hgroup>
      <h1>"Is it a good price?"</h1>
      <p>"Copy the shelf tag, and see how it ranks and how many to buy."</p>
    </hgroup>
  </header>
  <div class="aisle">
    <PriceForm/>
    <div class="stack">
      if price_form.shown is some((item, note)) { <Appraisal item={item} note={note}/> }
    </div>
  </div>
}

view Appraisal(item: Item, note: Note) {
  live record = Ledger.ending_with(note, item.notes)

  <ShelfTag
    name={item.name}
    entry={@record.latest()}
    unit={@record.unit}
    is_saved={price_form.is_saved}
  />
  if @record.latest().shrink is some(shrink) { <ShrinkNotice shrink={shrink}/> }
  <div class="cards">
    <RankCard item={item} record={@record}/>
    <AdviceCard item={item} record={@record}/>
  </div>
}
