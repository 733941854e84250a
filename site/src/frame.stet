// What surrounds every screen.
import icons { Icon }
import router
import widgets/dialog
import widgets/toasts
import widgets/tooltips
import ./parts/unreadable_notice { UnreadableNotice }
import ./parts/unsaved_notice { UnsavedNotice }
import ./state/books
import ./state/unreadable

fn current_if(section: Str) -> Str? {
  if (router.segments().first() else "") == section { "page" } else { none }
}

pub view Frame(children: view()) {
  <div class="shell">
    <header>
      <a class="brand" href="/"><Icon name={icons.tag}/>"Price Book"</a>
      <nav>
        <a href="/" aria-current={current_if("")}><Icon name={icons.scan_barcode}/>"Aisle"</a>
        <a href="/pantry" aria-current={current_if("pantry")}>
          <Icon name={icons.refrigerator}/>"Pantry"
        </a>
        <a href="/trip" aria-current={current_if("trip")}><Icon name={icons.list_checks}/>"Trip"</a>
        <a href="/book" aria-current={current_if("book")}><Icon name={icons.book_open}/>"Book"</a>
        <a href="/basket" aria-current={current_if("basket")}>
          <Icon name={icons.shopping_basket}/>"Basket"
        </a>
        <a href="/settings" aria-current={current_if("settings")}>
          <Icon name={icons.settings}/>"Settings"
        </a>
      </nav>
    </header>
    // The key closes any dialog that was about the other book.
    <main class="flow" key={books.is_sample}>
      for text in unreadable.texts { <UnreadableNotice text={text}/> }
      if books.is_own_unsaved { <UnsavedNotice/> }
      <SampleNotice/>
      children()
    </main>
    <dialog.ConfirmDialog/>
    <toasts.ToastList/>
    <tooltips.Tooltips delay={50ms}/>
  </div>
}

view SampleNotice() {
  if books.is_sample {
    <aside class="sample">
      <span>"This is a " <strong>"sample book"</strong> " of made-up prices."</span>
      <button
        class="small"
        on.click={
          books.open_own()
          router.push("/")
        }
      >
        if books.has_own { "Back to my book" } else { "Start my own book" }
      </button>
    </aside>
  }
}
