// The three kinds of date field. Each edits a DateDraft, and deals with a slip in its own way.
import browser
import editing { Draft }
import ../rules/date_draft { DateDraft }
import ../state/calendar

// A date that's half typed sends no input event, so the field is also read after each key, and as
// it's left.
view DateInput(on.read: DateDraft, ...input) {
  fn read_field(heard: browser.Event?) {
    field = heard?.target?.as<HTMLInputElement>() else panic("it's the field's own event")
    on.read(DateDraft.read(field.value, field.validity.bad_input))
  }

  <input
    type="date"
    on.input={read_field(browser.event_of(event.handle))}
    on.keyup={read_field(browser.event_of(event.handle))}
    on.blur={read_field(browser.event_of(event.handle))}
    ...
  />
}

// The day of a tag or a lot. It keeps its last good date beside a slip, and shows that again when
// it's next drawn. Anything short of a good date counts as unfinished, even a blank.
pub view DayField(edit typed: DateDraft) {
  live last_good = @typed.date else calendar.today

  // Without a Draft, a click elsewhere would put the last good date back, with no event to say so.
  var shown = Draft.of(@last_good)

  task follow_day {
    restart on @last_good

    @shown.set(@last_good)
    @typed.slip = none
  }

  <label>
    "Date"
    <DateInput
      required
      value={edit @shown}
      on.change={
        chosen = @shown.value() else return
        @typed.date = if chosen == calendar.today { none } else { chosen }
      }
      on.read={@typed.slip = if value.date is none { :unfinished } else { none }}
    />
  </label>
}

// The use-by date beside a tag, which the advice reads as she types. A wrong year is still there
// when it's next drawn, but a date that's unfinished can't be put back. It only reads `typed` as it
// appears, so it needs a new key whenever anything else changes that.
pub view LiveUseByField(edit typed: DateDraft, ...label) {
  var text = @typed.text()

  <label ...>
    "Use-by date"
    <DateInput
      aria-invalid={@typed.slip is not none}
      value={edit @text}
      on.mount={@typed = DateDraft.read(@text, false)}
      on.read={@typed = value}
    />
  </label>
}

// The use-by date in a form that's only read once it's sent. It never has a slip, since a field
// that's tied to a Date stops its form by itself, in its own words.
pub view FormUseByField(edit typed: DateDraft) {
  <label>"Use-by date" <input type="date" value={edit @typed.date}/></label>
}
