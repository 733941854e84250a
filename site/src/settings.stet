// The currency, backups, and the way back to the sample.
import browser
import icons { Icon }
import json { Json }
import router
import uploads
import widgets/dialog
import widgets/toasts
import ./frame { Frame }
import ./rules/book { Book, Currency }
import ./state/books
import ./state/calendar

// The field is required, so that some other JSON file can't pass for an empty book.
data Backup { price_book: Book }
Backup is Json { is_saved = true }

fn download(given: Book, name: Str) {
  Files.download(File([json.encode(Backup { price_book: given })], "{name}-{calendar.today}.json"))
}

pub fn download_own() { download(books.own_book, "price-book") }

fn download_current() {
  if books.is_sample { download(books.current, "price-book-sample") } else { download_own() }
}

fn describe(given: Book) -> Text {
  prices = given.items.values().sum(item => item.notes.size)
  "{given.items.size.with_noun("item", "items")} and {prices.with_noun("price", "prices")}"
}

action restore(file: File) {
  skip if running

  text = await Files.read_text(file)
  backup = json.try_decode<Backup>(text else "") else {
    toasts.show("That file isn't a Price Book backup.", kind: :error)
    return
  }

  detail = "Its {describe(backup.price_book)} will replace all that's in your own book."
  if await dialog.confirm(
    "Restore this backup?",
    detail: detail,
    accept: "Restore",
    is_destructive: true,
  ) {
    books.replace_own(backup.price_book)
    if books.has_save_failed { return }  // The page's own notice says why.
    toasts.show("Backup restored", kind: :success)
  }
}

fn set_currency(currency: Currency) { books.change(open => open.currency = currency) }

view SettingsScreen() at "/settings" in Frame {
  <title>"Settings · Price Book"</title>
  <h1>"Settings"</h1>
  <div class="cards">
    <section class="card stack">
      <h2>"Backups"</h2>
      <p>
        "This book has {describe(books.current)}. It's kept only in this browser, so download a copy now and then."
      </p>
      <div class="row">
        <button on.click={download_current()}><Icon name={icons.download}/>"Download"</button>
        <uploads.FileButton
          accept=".json"
          multiple={false}
          on.files={for file in value { restore(file) }}
        >
          <Icon name={icons.upload}/>"Restore a backup"
        </uploads.FileButton>
      </div>
    </section>
    <section class="card stack">
      <h2>"Currency"</h2>
      <p>"This changes the symbol, and doesn't convert any price."</p>
      <select aria-label="Currency" value={books.current.currency} on.change={set_currency(value)}>
        for currency in Currency.all {
          <option value={currency.name}>{currency.label}</option>
        }
      </select>
    </section>
    if not books.is_sample {
      <section class="card stack">
        <h2>"Sample book"</h2>
        <p>"See what a year of prices looks like. Your own book stays as it is."</p>
        <div>
          <button
            on.click={
              books.open_sample()
              router.push("/book")
            }
          >
            "Open the sample"
          </button>
        </div>
      </section>
    }
  </div>
}
