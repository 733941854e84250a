// Fields that several forms share.
import browser
import editing { Draft }
import text_search
import time { Date }
import widgets/combobox
import ../rules/draft { DateDraft }
import ../rules/quantity { Measure, TypedAmount, Unit }
import ../state/calendar

pub view QuantityField(label: Str, edit amount: TypedAmount?, edit unit: Unit, ...input) {
  <div class="with-unit">
    <label>{label} <input inputmode="decimal" value={edit @amount} .../></label>
    <select aria-label="{label}: unit" value={edit @unit}>
      for measure in Measure.all {
        <optgroup label="By {measure.name}">
          for choice in Unit.all if choice.measure == measure {
            <option value={choice.name}>{choice.label}</option>
          }
        </optgroup>
      }
    </select>
  </div>
}

// Returns what's in the date field that had this event. A date that's half typed sends no input
// event, so a field has to be asked after each key, and as it's left.
pub fn date_typed(heard: browser.Event?) -> DateDraft {
  field = heard?.target?.as<HTMLInputElement>() else panic("only a date field asks")
  DateDraft { text: field.value, is_unfinished: field.validity.bad_input }
}

// A `day` of none stands for today. It only changes to a date that can be read, and a long year
// doesn't stop its form, so the form has to refuse while `is_unreadable`.
pub view DayField(edit day: Date?, edit is_unreadable: Bool) {
  live shown = @day else calendar.today

  // Without a Draft, a click elsewhere would put the last good date back, with no event to say so.
  var typed = Draft.of(@shown)

  task follow_day {
    restart on @shown

    @typed.set(@shown)
    @is_unreadable = false
  }

  fn check(heard: browser.Event?) { @is_unreadable = date_typed(heard).date() is none }

  <label>
    "Date"
    <input
      type="date"
      required
      value={edit @typed}
      on.change={
        chosen = @typed.value() else return
        @day = if chosen == calendar.today { none } else { chosen }
      }
      on.input={check(browser.event_of(event.handle))}
      on.keyup={check(browser.event_of(event.handle))}
      on.blur={check(browser.event_of(event.handle))}
    />
  </label>
}

// A field that takes any name, and suggests those that are already known.
pub view NameField(id: HtmlName, label: Str, text: Str, known: [Text], hint: Str, on.input: Text) {
  live matches = known.filter(name => name != text and text_search.contains(name, text.trim()))

  <div class="field">
    <label for={id}>{label}</label>
    <combobox.Combobox
      id={id}
      text={text}
      options={@matches.first_items(8)}
      no_options=""
      placeholder={hint}
      autocomplete="off"
      on.input={on.input(value)}
      on.pick={on.input(value)}
    >
      view row(name) { {name} }
    </combobox.Combobox>
  </div>
}
