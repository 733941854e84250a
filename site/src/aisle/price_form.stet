// The form for noting a price.
import icons { Icon }
import ../parts/inputs { NameField }
import ../state/books
import ./tag_on_show { TagFields }

// The children are drawn just above the buttons.
pub view PriceForm(children: view()) {
  <form
    class="card"
    aria-label="Note a price"
    on.input={tag_on_show.hear_typing()}
    on.submit={if tag_on_show.is_saved { Window.focus("item") } else { tag_on_show.save() }}
  >
    <NameField
      id="item"
      label="Item"
      hint="Coffee, dish soap, eggs…"
      text={tag_on_show.name}
      known={books.current.items.map((_, item) => item.name)}
      on.input={tag_on_show.set_name(value)}
    />
    <TagFields/>
    if tag_on_show.problem is some(problem) {
      <p class="alert danger" role="alert">{problem.message}</p>
    }
    children()
    <footer>
      <button class="primary">
        if tag_on_show.is_saved {
          <Icon name={icons.plus}/>"Note another"
        } else {
          <Icon name={icons.check}/>"Save price"
        }
      </button>
      <button type="button" class="ghost" on.click={tag_on_show.clear()}>"Clear"</button>
    </footer>
  </form>
}
