// A package that has shrunk, drawn inside the outline of the old one.
import locale
import ../rules/shrinks { Shrink }
import ./words

pub view ShrinkNotice(shrink: Shrink) {
  live before = shrink.before.tag
  live after = shrink.after.tag

  <div class="shrink">
    <div class="old-box" aria-hidden="true">
      <div class="new-box" style.height="{(shrink.fraction_left() * 100.0).round()}%"></div>
    </div>
    <div>
      <h3>"Shrunk from {@before.size.label()} to {@after.size.label()}"</h3>
      <p>
        "That's {locale.percent(1.0 - shrink.fraction_left())} less. At the same price, it's a hidden rise of "
        "{locale.percent(shrink.hidden_rise())}. The old size was {words.money(@before.price)} at "
        "{shrink.before.store} on {locale.date(shrink.before.day)}."
      </p>
    </div>
  </div>
}
