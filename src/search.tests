import ./fixtures { every_line }

test "a name can have both describers, in either order" {
  hand = Hand { phrases: [:fell_in, :old, :poor] }
  sketch = Sketch {
    subject: :being(:goat),
    verb: :fell_in,
    object: :place(:moat),
    closer: none,
    event: :fall(:goat, :moat),
  }

  expect sketch.wordings(all_paddings(hand)).map(line => line.text()) == [
    "The goat fell in the old poor moat",
    "The old poor goat fell in the moat",
    "The goat fell in the poor old moat",
    "The poor old goat fell in the moat",
  ]
}

test "the wordings of a hand's sketches are all the lines that it can make, once each" (seed: Int) {
  set_time_limit(120s)
  var rng = random.new(seed), found = List<Text>()
  hand = Hand.dealt(edit rng)
  paddings = all_paddings(hand)
  for sketch in shuffled_sketches(hand, edit rng) {
    for line in sketch.wordings(paddings) {
      expect line.event == sketch.event
      found.push(line.text())
    }
  }

  expect found.sorted() == every_line(hand).map(line => line.text()).sorted()
}
