// Tells a player why a line or a move was refused.
import ./ballad { Mismatch }
import ./cards { Card }
import ./game { Refusal }
import ./line { Flaw, marks_of, meter }
import ./view
import ./village { Obstacle }

pub const line_shape = "[opener] the [describer] NAME [then] VERB the [describer] NAME [closer]"

pub fn on_unknown_word(word: Str) -> Text {
  is_printable = word.char_list().all(char => not char.is_unsafe_to_print())
  shown = if is_printable { "\"{word}\"" } else { "that" }
  "No card fits at {shown}. Type hand and words to see the cards."
}

pub fn on_flaw(flaw: Flaw) -> Text {
  match flaw {
    :misshapen => "That isn't a sentence. A line goes:\n    {line_shape}"
    :senseless(verb, action) =>
      "That makes no sense. With \"{verb.text}\", {view.of_action(action)}."
    :wrong_length(cards) => {
      "That has {marks_of(cards).size} syllables, and a line needs {meter.size}.\n{scansion(cards)}"
    }
    :off_beat(cards, syllable) => {
      beat = if meter[syllable] == '/' { "strong" } else { "weak" }
      "That stumbles at syllable {syllable + 1}, which has to be {beat}.\n{scansion(cards)}"
    }
  }
}

// Sets each card over its stresses, and those over the meter's.
pub fn scansion(cards: [Card]) -> Text {
  var words = "          ", stresses = "    cards ", beats = "    meter ", beats_left: Str = meter
  for card in cards {
    width = card.text().size + 2
    its_beats = beats_left.first_bytes(card.marks().size)
    beats_left = beats_left[its_beats.size..]
    words.add(card.text().pad_end(width))
    stresses.add(card.marks().pad_end(width))
    beats.add(its_beats.pad_end(width))
  }

  beats.add(beats_left)
  "{words.trim_end()}\n{stresses.trim_end()}\n{beats.trim_end()}"
}
