import ./fixtures { read_line }

test on_obstacle {
  :already_there(:king, :jail) => "the king is already at the jail"
  :already_lying(:ring, :moat) => "the ring already lies at the moat"
  :oneself(:maid)              => "the maid needs somebody else for that"
  :apart(:king, :goat)         => "the king and the goat aren't in the same place"
  :out_of_reach(:goat, :ale)   => "the goat isn't where the ale is"
  :already_held(:goat, :ale)   => "the goat already holds the ale"
  :not_held(:goat, :ale)       => "the goat doesn't hold the ale"
  :already_wed(:queen)         => "the queen is already married"
  :not_wed(:queen, :snail)     => "the queen isn't married to the snail"
}

test "a refusal says what went wrong, and with which line" {
  expect on_refusal(:too_late_to_offer).starts_with("Nobody is left to answer a new line.")
  expect on_refusal(:already_answered).starts_with("You've answered a line this turn.")
  expect on_refusal(:mismatch(:own_line)).starts_with("That line is your own.")
  expect on_refusal(:mismatch(:first_cannot_happen(:already_wed(:queen))))
    == "The first line can't happen now: the queen is already married."
}

test "a weak syllable on the beat is said to need a strong one" {
  _ = read_line("the goat then picked up the tureen") catch e {
    expect e is Flaw(flaw)
      and on_flaw(flaw).starts_with("That stumbles at syllable 6, which has to be strong.\n")
    return
  }

  panic("the line scanned")
}
