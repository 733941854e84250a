// A picture for an item, guessed from its name.
import unicode

const pictures: List<(Text, Text)> = [
  ("🍎", "apple"), ("🥑", "avocado"), ("🥓", "bacon"), ("🍌", "banana"), ("🥫", "bean soup sauce"),
  ("🥩", "beef pork steak"), ("🍞", "bread flour"), ("🧈", "butter"), ("🥕", "carrot"),
  ("🥣", "cereal oat yogurt"), ("🧀", "cheese cheddar"), ("🍗", "chicken turkey"),
  ("🍫", "chocolate"), ("☕", "coffee"), ("🍪", "cookie biscuit"), ("🥚", "egg"),
  ("🐟", "fish salmon tuna"), ("🧃", "juice"), ("🥛", "milk"), ("🫒", "oil olive"),
  ("🍊", "orange"), ("🧻", "paper towel tissue"), ("🍝", "pasta spaghetti"), ("🥔", "potatoes"),
  ("🍚", "rice"), ("🧼", "soap detergent"), ("🍵", "tea"), ("🍅", "tomatoes"),
]

// The last word says what a thing is, as in "orange juice".
fn picture_for(name: Str) -> Text {
  for word in reverse unicode.lower(name).words().list() {
    for (emoji, nouns) in pictures {
      for noun in nouns.words() {
        if word == noun or word == "{noun}s" { return emoji }
      }
    }
  }

  "🛒"
}

expect picture_for("Orange Juice") == "🧃" and picture_for("Eggs") == "🥚"
expect picture_for("Eggplant") == "🛒"

pub view Picture(name: Str) {
  <span class="picture" aria-hidden="true">{picture_for(name)}</span>
}
