import ./examples { days_ago, today }

test "a field's text is read as a date, a blank or a slip, and can be put back" {
  for (text, expected) in [
    ("", DateDraft {}),
    ("2027-03-01", DateDraft { date: today }),
    ("1000-03-01", DateDraft { date: Date { ..today, year: 1000 } }),
    ("0999-03-01", DateDraft { slip: :short_year("0999-03-01") }),
    ("20277-03-01", DateDraft { slip: :long_year("20277-03-01") }),
  ] {
    expect DateDraft.read(text, false) == expected and expected.text() == text
  }

  expect DateDraft.read("", true) == DateDraft { slip: :unfinished }
}

test "a tag's day is today unless it has a date, and a slip hides its last good one" {
  expect DateDraft {}.as_day_up_to(today) == today
  expect DateDraft { date: days_ago(3) }.as_day_up_to(today) == days_ago(3)
  expect DateDraft { date: days_ago(3), slip: :unfinished }.as_day_up_to(
    today
  ) fails Problem.half_a_day
}
