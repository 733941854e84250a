// Fields that several forms share.
import text_search
import widgets/combobox
import ../rules/quantity { Measure, TypedAmount, Unit }

pub view QuantityField(label: Str, edit amount: TypedAmount?, edit unit: Unit, ...input) {
  <div class="with-unit">
    <label>{label} <input inputmode="decimal" value={edit @amount} .../></label>
    <select aria-label="{label}: unit" value={edit @unit}>
      for measure in Measure.all {
        <optgroup label="By {measure.name}">
          for choice in Unit.all if choice.measure == measure {
            <option value={choice.name}>{choice.label}</option>
          }
        </optgroup>
      }
    </select>
  </div>
}

// A field that takes any name, and suggests those that are already known.
pub view NameField(id: HtmlName, label: Str, text: Str, known: [Text], hint: Str, on.input: Text) {
  live matches = known.filter(name => name != text and text_search.contains(name, text.trim()))

  <div class="field">
    <label for={id}>{label}</label>
    <combobox.Combobox
      id={id}
      text={text}
      options={@matches.first_items(8)}
      no_options=""
      placeholder={hint}
      autocomplete="off"
      on.input={on.input(value)}
      on.pick={on.input(value)}
    >
      view row(name) { {name} }
    </combobox.Combobox>
  </div>
}
