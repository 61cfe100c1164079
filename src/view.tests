import ./fixtures { ann, bob, cy, sample_village, village_after }
import ./game { finished_game }
import ./village { Event }

test "the village shows who holds what, and who is married" {
  village = village_after([:grab(:king, :ring), :follow(:king, :queen), :wed(:queen, :king)])
  expect of_village(village) == """
    The village
      moat    the coat
      spring  -
      green   the king (holding the ring), the queen, the tureen
      glade   the maid, the spade
      jail    the goat, the snail, the ale
      mill    the miller, the quill
      The king is married to the queen.
    """
}

test "whatever happens, the village shows everyone and everything once" (events: List<Event>) {
  var shown = sample_village()
  for event in events { shown = shown.after(event) else continue }
  words = of_village(shown).lines()[1..7].join(" ").split_in(ascii_set(" ,()")).list()
  for noun in cards.all_nouns() { expect words.count(word => word == noun.text()) == 1 }
}

test "cards show their syllables, stresses and rhymes" {
  expect of_hand(Hand { phrases: [:hurried_to, :unseen] }) == """
    Your hand
      hurried to        3 /x?   someone goes to a place
      unseen            2 x/    ends a line, rhyming in -EEN
    """
  expect of_face_up_cards().contains("\n  -EEN    queen  1 /      tureen 2 x/     green  1 /\n")
}

test "an ending shows which half is true" {
  ending = Ending { traveler: :queen, destination: :green, fortune: :owns(:goat, :ale) }
  expect of_ending(ending, sample_village()) == """
    Your secret ending
      [x] the queen is on the green
      [ ] the goat holds the ale
    """
}

test of_action {
  :go     => "someone goes to a place"
  :fall   => "someone (or a thing) lands in a place, dropping all"
  :seek   => "someone goes to where someone or something is"
  :summon => "someone brings someone else to them"
  :grab   => "someone takes a thing that's in the same place"
  :drop   => "someone puts down a thing that they hold"
  :wed    => "someone marries someone who's in the same place"
  :jilt   => "someone ends their marriage to someone"
}

test "the verdict names every winner, and nobody who left" {
  expect of_finish(finished_game([])).ends_with("\n\nAnn and Cy win!")
  expect of_finish(finished_game([ann])).ends_with("\n\nCy wins!")
  expect of_finish(finished_game([bob, cy])).ends_with("\n\nAnn wins!")
  expect of_finish(finished_game([ann, cy])).ends_with("\n\nNobody's ending came true.")
}
