// The warning that a saved book couldn't be read, with the ways to rescue or discard its text.
import browser
import icons { Icon }
import widgets/dialog
import widgets/toasts
import ../state/calendar
import ../state/unreadable

fn download(text: Str) {
  Files.download(File([text], "price-book-unreadable-{calendar.today}.json"))
}

action ask_to_discard(text: Text) {
  skip if running

  if await dialog.confirm(
    "Discard the unreadable book?",
    detail: "Its text will be gone for good, unless you've downloaded it. The prices that you've saved since will stay.",
    accept: "Discard it",
    is_destructive: true,
  ) {
    if not unreadable.discard(text) { toasts.show("The text couldn't be discarded.", kind: :error) }
  }
}

pub view UnreadableNotice(text: Str) {
  <div class="alert danger unreadable">
    <div class="stack">
      <p>
        "Your saved book couldn't be read, so a new one was started. You can download the old one's text, or restore a backup in Settings."
      </p>
      <div class="row">
        <button class="small" on.click={download(text)}>
          <Icon name={icons.download}/>"Download the text"
        </button>
        <button class="small" on.click={ask_to_discard(text)}>"Discard the text"</button>
      </div>
    </div>
  </div>
}
