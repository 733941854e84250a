// A date while it's being typed, in any of the page's date fields.
import time { Date }
import ./draft { Problem }

// What a field holds in place of a date. A browser gives no text for one that's unfinished, which
// means that it's half typed or doesn't exist.
pub type DateSlip = unfinished | short_year(Text) | long_year(Text)

// While there's a slip, `date` isn't what the field shows, and nothing may rest on it.
pub data DateDraft { date: Date? = none, slip: DateSlip? = none }

// A date field reads a year of "27" as the year 27.
fn has_short_year(date: Date) -> Bool { date.year < 1000 }

// The arguments are what the browser says of a field.
pub fn DateDraft.read(text: Str, is_unfinished: Bool) -> DateDraft {
  // Nothing that she has typed passes for a blank.
  claim (result.date is none and result.slip is none) == (text == "" and not is_unfinished)

  if is_unfinished { return DateDraft { slip: :unfinished } }
  if text.is_empty() { return DateDraft {} }
  date = Date.parse(text) else return DateDraft { slip: :long_year(text) }
  if has_short_year(date) { DateDraft { slip: :short_year(text) } } else { DateDraft { date } }
}

// Returns as much of it as can be put back in a field.
pub fn DateDraft.text(self) -> Text {
  match @slip {
    none => @date.map(date => "{date}") else ""
    some(:unfinished) => ""
    some(:short_year(text) | :long_year(text)) => text
  }
}

pub fn DateDraft.use_by_problem(self) -> Problem? {
  match try @slip {
    :unfinished => Problem.half_a_use_by
    :short_year(_) => Problem.short_use_by_year
    :long_year(_) => Problem.long_use_by_year
  }
}

pub fn DateDraft.as_use_by(self) -> Date? fails Problem {
  // Only a blank passes for no date at all.
  claim if succeeds { (result is none) == (@date is none and @slip is none) }

  if @use_by_problem() is some(problem) { fail problem }
  @date
}

// Returns the day of a tag or a lot. No date stands for today, so a form that's left open overnight
// keeps up.
pub fn DateDraft.as_day_up_to(self, today: Date) -> Date fails Problem {
  if @slip is not none { fail Problem.half_a_day }
  day = @date else today
  if day > today { fail Problem.future_day }

  // This can't be typed, but a saved price that's being corrected may have it.
  if has_short_year(day) { fail Problem.ancient_day }

  day
}
