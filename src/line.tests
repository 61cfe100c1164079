import ./fixtures { cards_in, read_line }

test "the spec's line scans, and puts the goat in the moat" {
  line = read_line("the miller's goat fell in the moat")
  expect line.event == :fall(:goat, :moat)
  expect line.text() == "The miller's goat fell in the moat"
  expect line.last_card() == :noun(:place(:moat))
  expect line.phrases() == [:millers, :fell_in]
}

test "each kind of verb has its event" {
  expect read_line("the goat went marching to the mill").event == :go(:goat, :mill)
  expect read_line("the old tureen fell in the moat").event == :roll(:tureen, :moat)
  expect read_line("at dawn the king pursued the queen").event == :follow(:king, :queen)
  expect read_line("the miller found the golden ring").event == :seek(:miller, :ring)
  expect read_line("the maid then called the poor old snail").event == :summon(:maid, :snail)
  expect read_line("the snail then stole the ale unseen").event == :grab(:snail, :ale)
  expect read_line("the miller then threw down the spade").event == :drop(:miller, :spade)
  expect read_line("the queen got married to the goat").event == :wed(:queen, :goat)
  expect read_line("alas the queen divorced the goat").event == :jilt(:queen, :goat)
}

test "the tureen and the miller fit into a line as README.md says" {
  expect read_line("the king then stole the old tureen").event == :grab(:king, :tureen)
  expect read_line("the poor tureen fell in the moat").event == :roll(:tureen, :moat)
  expect read_line("the miller then espoused the queen").event == :wed(:miller, :queen)
  expect read_line("the miller stole the old tureen").event == :grab(:miller, :tureen)
}

test "a line is written with its pauses" {
  expect read_line("alas the king pursued the queen").text() == "Alas, the king pursued the queen"
  expect read_line("the king fell in the moat poor thing").text().ends_with("the moat, poor thing")
}

test "a line has to keep the meter" {
  expect read_line("the goat fell in the moat") fails Flaw.wrong_length(_)
  expect read_line("at dawn the miller's goat fell in the moat") fails Flaw.wrong_length(_)
  expect read_line("the goat stole the golden tureen") fails Flaw.off_beat(_, 2)
  expect read_line("the goat then picked up the tureen") fails Flaw.off_beat(_, 5)
  expect read_line("the old goat fell in the old moat") fails Flaw.off_beat(_, 2)
  expect read_line("the golden goat wed the miller") fails Flaw.off_beat(_, 4)
}

test "a line has to be a sentence that makes sense" {
  expect read_line("") fails Flaw.misshapen
  expect read_line("the goat the moat the king the ring") fails Flaw.misshapen
  expect read_line("the goat fell in the moat at dawn") fails Flaw.misshapen
  expect read_line("unseen the goat fell in the moat") fails Flaw.misshapen
  expect read_line("the goat golden the moat") fails Flaw.misshapen
  expect read_line("the moat went marching to the mill") fails Flaw.senseless(_, :go)
  expect read_line("the goat got married to the ring") fails Flaw.senseless(_, :wed)
}

fn lines_with(phrase: Phrase) -> List<Text> {
  match phrase.role {
    :verb(_) => ["moat", "king", "ring"].flat_map(object => [
      "the goat {phrase.text} the {object}",
      "the miller {phrase.text} the {object}",
      "the golden goat {phrase.text} the {object}",
      "the golden goat then {phrase.text} the {object}",
    ])
    :opener => ["{phrase.text} the goat fell in the moat"]
    :describer => [
      "the {phrase.text} goat fell in the moat",
      "the {phrase.text} tureen fell in the moat",
    ]
    :closer(_) => ["the goat fell in the moat {phrase.text}"]
  }
}

test "every phrase can be played, in a line that reads back the same" {
  for phrase in Phrase.all {
    lines = lines_with(phrase).filter_map(text => some(read_line(text)) catch _ { none })
    expect not lines.is_empty()
    for line in lines { expect read_line(line.text()) == line }
  }
}

test "any cards are a line or have a flaw" (some_cards: List<Card>) {
  _ = Line.of(some_cards) catch _ {}
}

test "a card that's added to a short line can't change its meaning, or leave it with no rhyme" {
  short = cards_in("the goat fell in the moat")
  var lines = List<Line>()
  for card in cards.all_cards() {
    for at in 0..=short.size {
      lines.push(Line.of(short[..at] + [card] + short[at..]) catch _ { continue })
    }
  }

  // These are the 6 openers, the 12 closers, and the 7 long describers before either noun.
  expect lines.size == 6 + 12 + 7 * 2
  expect lines.all(line => line.event == :fall(:goat, :moat) and line.last_card().sound() != none)
}

// Every way to pad these words with one card of each kind and length.
fn paddings(subject: Noun, verb: Phrase, object: Noun) -> List<List<Card>> {
  describers: List<List<Card>> = [[], [:phrase(:golden)], [:phrase(:poor)]]
  slots: List<List<List<Card>>> = [
    [[:the], [:phrase(:and_then), :the]],
    describers,
    [[:noun(subject)], [:noun(subject), :then]],
    [[:phrase(verb), :the]],
    describers,
    [[:noun(object)], [:noun(object), :phrase(:poor_thing)]],
  ]

  var starts: List<List<Card>> = [[]]
  for slot in slots {
    starts = starts.flat_map(start => slot.map(choice => start + choice))
  }

  starts
}

fn scans(sentence: [Card]) -> Bool {
  marks = sentence.map(card => Text(card.marks())).join("")
  marks.size == 8 and marks.bytes.chunks(2).all(foot => foot[0] != '/' and foot[1] != 'x')
}

test "a sentence that makes sense is a line exactly when it scans, and is written as it was read" {
  set_time_limit(120s)
  verb = each(Phrase.all)
  :verb(action) = verb.role else return
  var lines = 0
  for subject in cards.all_nouns() {
    for object in cards.all_nouns() {
      if event_of(subject, action, object) is none { continue }
      for sentence in paddings(subject, verb, object) {
        found = some(Line.of(sentence)) catch _ { none }
        expect (found is not none) == scans(sentence)
        line = found else continue
        expect cards_in(line.text()) == sentence
        lines += 1
      }
    }
  }

  expect lines > 0
}

// An ending is only fair if the events that lead to it can be put into verse. None needs these
// exceptions, since the miller can do the following or the wedding himself.
test "every event can be said in meter, but for a few with the miller" {
  set_time_limit(120s)
  action = each(Action.all)
  verbs = Phrase.all.filter(phrase => phrase.role == :verb(action))
  for subject in cards.all_nouns() {
    for object in cards.all_nouns() {
      event = event_of(subject, action, object) else continue
      can_be_said = verbs.any(verb => paddings(subject, verb, object).any(each => scans(each)))
      expect can_be_said == (object != :being(:miller) and event != :drop(:miller, :tureen))
    }
  }
}
