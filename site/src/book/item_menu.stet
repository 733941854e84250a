// Renaming and deleting an item.
import icons { Icon }
import router
import widgets/dialog
import widgets/menus
import ../rules/item { Item }
import ../state/books

fn rename(id: Int, name: Str) -> Bool { books.change(book => book.rename(id, name)) }

action ask_to_delete(id: Int, item: Item) {
  skip if running

  prices = item.notes.size.with_noun("price", "prices")
  lots = if item.pantry is none { "" } else { " and takes it out of your pantry" }
  detail = "That also deletes {prices}{lots}, and can't be undone."
  if await dialog.confirm(
    "Delete {item.name}?",
    detail: detail,
    accept: "Delete it",
    is_destructive: true,
  ) {
    books.change(book => book.remove_item(id))
    router.replace("/book")
  }
}

// A yes mustn't delete an item from the other book.
task drop_question {
  restart on books.is_sample

  ask_to_delete.stop()
}

pub view ItemMenu(id: Int, item: Item) {
  var is_renaming = false

  <menus.Menu class="icon" aria-label="More">
    view label() { <Icon name={icons.ellipsis}/> }
    <menus.MenuItem on.click={@is_renaming = true}>"Rename"</menus.MenuItem>
    <menus.MenuItem on.click={ask_to_delete(id, item)}>"Delete item"</menus.MenuItem>
  </menus.Menu>
  if @is_renaming {
    <RenameDialog id={id} old_name={item.name} on.close={@is_renaming = false}/>
  }
}

view RenameDialog(id: Int, old_name: Str, on.close) {
  var name: Text = old_name
  var is_refused = false

  fn save() {
    if rename(id, @name) { on.close() } else { @is_refused = true }
  }

  <dialog.Dialog aria-label="Rename item" on.close={on.close()}>
    <h2>"Rename {old_name}"</h2>
    <form on.submit={save()}>
      <label>"Name" <input value={edit @name}/></label>
      if @is_refused {
        <p class="alert danger" role="alert">"Give it a name that no other item has."</p>
      }
      <footer>
        <button type="button" on.click={on.close()}>"Cancel"</button>
        <button class="primary">"Save"</button>
      </footer>
    </form>
  </dialog.Dialog>
}
