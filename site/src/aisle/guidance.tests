import editing { Draft }
import ../rules/date_draft { DateDraft }
import ../rules/examples { butter, days_ago, seen, stocked, today, usual_butter }
import ../rules/pantry { TypedStock }
import ./entries { TypedSize }

const sale_tag = seen(0, 1, 3, offer: :marked_down, unit: :pound, store: "Alder")

test "every obstacle is given, in the order that the card has them" {
  by_count = JudgedTag.of(butter(), seen(0, 4, 3, unit: :piece))
  typed = Entries {
    packs: Draft<TypedStock?>.of(2.0),
    size: TypedSize { amount: 500.0, unit: :milliliter },
    use_by: DateDraft { slip: :unfinished },
  }

  expect Guidance.of(by_count, typed, today).answer
    == :no_count([:usage_by(:weight), :packs_by(:volume), :unreadable(:half_a_use_by)])

  // Without a usage, there's nothing to hold her packs against.
  expect Guidance.of(JudgedTag.of(Item { name: "Jam" }, sale_tag), typed, today).answer
    == :no_count([:no_usage, :unreadable(:half_a_use_by)])
}

test "a tag is counted on its own day, even if the device's date has since gone back" {
  tag = JudgedTag.of(stocked(butter(also: usual_butter), 3, ago: 7), sale_tag)
  given = Guidance.of(tag, Entries {}, days_ago(7))
  expect given.count() == 5 and given.supply?.days() == 21
  expect Guidance.of(tag, Entries {}, days_ago(-1)).answer == :past_price
}
