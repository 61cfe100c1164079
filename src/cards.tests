fn card(text: Str) -> Card {
  [only] = spell(text) else panic("{text} isn't one card")
  only
}

fn rhyme(a: Str, b: Str) -> Bool { card(a).rhymes_with(card(b)) }

expect rhyme("goat", "moat") and rhyme("jail", "ale") and rhyme("unseen", "tureen")
expect not rhyme("goat", "king") and not rhyme("the", "then") and not rhyme("miller", "mill")

test "a word doesn't rhyme with itself, even on another card" {
  for each in all_cards() { expect not each.rhymes_with(each) }
  expect not rhyme("spring", "in spring") and not rhyme("in spring", "spring")
  expect rhyme("king", "in spring")
}

test "every card that can end a line rhymes with one that lies face up" {
  for ending in all_cards() {
    if ending.sound() is none or ending.marks().ends_with("x") { continue }
    expect all_nouns().any(noun => ending.rhymes_with(:noun(noun)))
  }
}

test "every card has proper marks, and is spelled by its own text" {
  for each in all_cards() {
    expect each.marks() != "" and each.marks().bytes.all(mark => mark is 'x' | '/' | '?')
    expect spell(each.text()) == [each]
  }
}

test "spelling ignores case and punctuation" {
  expect spell("Alas!  The MILLER’S goat, poor thing.").map(each => Text(each.text()))
    == ["alas", "the", "miller's", "goat", "poor thing"]
  expect spell(" , ") == []
  expect spell("the goats") fails UnknownWord { word: "goats" }
  expect spell("the goat fell") fails UnknownWord { word: "fell" }
}

test "any text is spelled or has an unknown word" (text: Text) {
  _ = spell(text) catch _ {}
}
