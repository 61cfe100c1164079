// Small helpers for writing English.

pub fn capitalized(text: Str) -> Text {
  first = text.first_bytes(1)
  first.upper_ascii() + text[first.size..]
}

// Joins items as in "a, b and c".
pub fn listed(items: [Text]) -> Text {
  if items.size < 2 { return items.join("") }
  last = items.size - 1
  "{items[..last].join(", ")} and {items[last]}"
}

expect capitalized("the goat") == "The goat"
expect capitalized("") == ""
expect listed(["a"]) == "a"
expect listed(["a", "b", "c"]) == "a, b and c"
