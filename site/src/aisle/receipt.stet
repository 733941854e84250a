// What the till will charge, with the offer's groups and the single packages on separate lines.
import ../parts/words
import ../rules/tag { Packages, Tag }

pub view Receipt(tag: Tag, count: Packages) {
  live bill = tag.bill(count)
  live group = if tag.has_group_offer() {
    "“{words.offer(tag.offer)}”"
  } else {
    words.money(tag.price)
  }

  <ul class="receipt" aria-label="At the till">
    if @bill.groups > 0 {
      <li><span>"{@bill.groups} × {@group}"</span>" {words.money(@bill.groups_cost)}"</li>
    }
    if @bill.singles > 0 {
      <li>
        <span>"{@bill.singles} × {words.money(tag.price)}, no offer"</span>
        " {words.money(@bill.singles_cost)}"
      </li>
    }
    <li><span>"Total"</span>" {words.money(@bill.total())}"</li>
  </ul>
}
