// Tells a player why a line or a move was refused.
import ./ballad { Mismatch }
import ./cards { Card }
import ./game { Refusal }
import ./line { Flaw, marks_of, meter }
import ./view
import ./village { Obstacle }

pub const line_shape = "[opener] the [describer] NAME [then] VERB the [describer] NAME [closer]"

pub fn on_unknown_word(word: Str) -> Text {
  is_printable = word.char_list().all(char => not char.is_unsafe_to_print())
  shown = if is_printable { "\"{word}\"" } else { "that" }
  "No card fits at {shown}. Type hand and words to see the cards."
}

pub fn on_flaw(flaw: Flaw) -> Text {
  match flaw {
    :misshapen => "That isn't a sentence. A line goes:\n    {line_shape}"
    :senseless(verb, action) =>
      "That makes no sense. With \"{verb.text}\", {view.of_action(action)}."
    :wrong_length(cards) => {
      "That has {marks_of(cards).size} syllables, and a line needs {meter.size}.\n{scansion(cards)}"
    }
    :off_beat(cards, syllable) => {
      beat = if meter[syllable] == '/' { "strong" } else { "weak" }
      "That stumbles at syllable {syllable + 1}, which has to be {beat}.\n{scansion(cards)}"
    }
  }
}

// Sets each card over its stresses, and those over the meter's.
pub fn scansion(cards: [Card]) -> Text {
  var words = "          ", stresses = "    cards ", beats = "    meter ", beats_left: Str = meter
  for card in cards {
    width = card.text().size + 2
    its_beats = beats_left.first_bytes(card.marks().size)
    beats_left = beats_left[its_beats.size..]
    words.add(card.text().pad_end(width))
    stresses.add(card.marks().pad_end(width))
    beats.add(its_beats.pad_end(width))
  }

  beats.add(beats_left)
  "{words.trim_end()}\n{stresses.trim_end()}\n{beats.trim_end()}"
}

pub fn on_refusal(refusal: Refusal) -> Text {
  match refusal {
    :not_your_turn => "It isn't your turn."
    :not_in_hand(phrase) => "You have no \"{phrase.text}\" card to play there."
    :cannot_happen(obstacle) => "That can't happen: {on_obstacle(obstacle)}."
    :too_late_to_offer => "Nobody is left to answer a new line. Answer one, or pass."
    :already_answered => "You've answered a line this turn. Say one of your own, or pass."
    :no_such_line(number) => "No line {number} is waiting. Type lines to see those that are."
    :mismatch(mismatch) => on_mismatch(mismatch)
  }
}

fn on_mismatch(mismatch: Mismatch) -> Text {
  match mismatch {
    :own_line => "That line is your own. Somebody else has to answer it."
    :same_word(word) => "A word doesn't rhyme with itself, and both lines end in \"{word}\"."
    :no_rhyme(first, second) => "\"{second}\" doesn't rhyme with \"{first}\"."
    :first_cannot_happen(obstacle) => "The first line can't happen now: {on_obstacle(obstacle)}."
    :second_cannot_happen(obstacle) => {
      "Your line can't happen, because after the first line {on_obstacle(obstacle)}."
    }
  }
}

fn on_obstacle(obstacle: Obstacle) -> Text {
  match obstacle {
    :already_there(being, place) => "the {being.name} is already at the {place.name}"
    :already_lying(thing, place) => "the {thing.name} already lies at the {place.name}"
    :oneself(being) => "the {being.name} needs somebody else for that"
    :apart(a, b) => "the {a.name} and the {b.name} aren't in the same place"
    :out_of_reach(being, thing) => "the {being.name} isn't where the {thing.name} is"
    :already_held(being, thing) => "the {being.name} already holds the {thing.name}"
    :not_held(being, thing) => "the {being.name} doesn't hold the {thing.name}"
    :already_wed(being) => "the {being.name} is already married"
    :not_wed(a, b) => "the {a.name} isn't married to the {b.name}"
  }
}
