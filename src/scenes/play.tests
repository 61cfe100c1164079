// Playing a game, from its start to the verdict.
import tasks
import server/scenarios { close }
import ../fixtures { read_line }
import ../main { receive, send, start_game, with_server }

// ## Starting and ending

test "a game needs a room and two players, and then closes the room" with scenarios {
  with_server(() => {
    expect send("cy", "start\n").ends_with("! Sit down first. Type: join NAME\n")
    expect send("dee", "join dee loft\nstart\n")
      .ends_with("! It takes two to make a couplet. Type invite to play with a bard.\n")
    expect send("dee", "look\n").starts_with("! No game has begun.")

    start_game()
    expect send("bob", "start\n") == "! The game has already begun.\n"
    expect send("cy", "join cy\n").starts_with("! A game is under way in that room.")
    expect send("ann", "pass\n") == "! It isn't your turn.\n"
  })
}

test "of two who start at once, only one does" with scenarios {
  with_server(() => {
    names = ["ann", "bob"]
    for name in names { _ = send(name, "join {name}\n") }
    replies = simulate(only: [], () => tasks.map(names, name => send(name, "start\n")))
    expect replies.all(reply => reply.count("The ballad begins.") == 1)
    expect replies.count(reply => reply.contains("! The game has already begun.")) == 1
  })
}

test "a game ends after its rounds, and another can begin" with scenarios {
  with_server(() => {
    start_game()
    for _ in 0..5 {
      _ = send("bob", "pass\n")
      _ = send("ann", "pass\n")
    }

    expect receive("bob").contains("== The last word: Bob's turn ==")
    expect send("bob", "pass\n")
      .ends_with("Nobody's ending came true.\nType start to play again.\n")
    expect send("ann", "start\n").contains("The ballad begins.")
  })
}

test "a game ends when only one player is left" with scenarios {
  with_server(() => {
    start_game()
    close("bob")
    heard = receive("ann")
    expect heard.contains("Bob (who left)") and heard.ends_with("Type start to play again.\n")
  })
}

// ## Moves

test "the first couplet comes true as README.md shows" with scenarios {
  with_server(() => {
    _ = send("ann", "join Ann\n")
    _ = send("bob", "join Bob\nstart\nsay the queen then tumbled in the glade\n")
    shown = """
      Ann answers line 1, and it comes true:
        The queen then tumbled in the glade,            Bob
        The queen then stole the muddy spade.           Ann
      The village
        moat    the ring
        spring  the snail, the ale
        green   the king, the quill
        glade   the miller, the queen (holding the spade)
        jail    the maid, the tureen
        mill    the goat, the coat

      """
    expect send("ann", "answer 1 the queen then stole the muddy spade\n").contains(shown)
    expect receive("bob") == shown
  })
}

// With this seed, Bob wants the queen in the glade, and the snail married to the king.
test "two players sing a ballad, and it's read back with its winner" with scenarios {
  with_server(() => {
    start_game()
    _ = send("bob", "say the queen then tumbled in the glade\n")
    expect receive("ann").contains("  1.  -AID  The queen then tumbled in the glade ")
    _ = send("ann", "answer 1 the queen then stole the muddy spade\n")
    _ = send("ann", "say the goat went marching to the spring\n")
    _ = send("bob", "answer 2 one day the snail pursued the king\n")
    _ = send("bob", "say the haunted snail espoused the king\n")
    _ = send("ann", "answer 3 the haunted coat fell in the spring\n")
    for _ in 0..4 {
      _ = send("ann", "pass\n")
      _ = send("bob", "pass\n")
    }

    (_, finish) = receive("ann").cut_text("The ballad is finished.\n\n")
    expect finish == """
        ~ The Ballad of the King and the Queen ~

        The queen then tumbled in the glade,            Bob
        The queen then stole the muddy spade.           Ann

        The goat went marching to the spring,           Ann
        One day the snail pursued the king.             Bob

        The haunted snail espoused the king,            Bob
        The haunted coat fell in the spring.            Ann

      The village
        moat    the ring
        spring  the goat, the coat, the ale
        green   the king, the snail, the quill
        glade   the miller, the queen (holding the spade)
        jail    the maid, the tureen
        mill    -
        The king is married to the snail.

      The secret endings
        Bob
          [x] the queen is in the glade
          [x] the snail is married to the king
        Ann
          [x] the goat is in the spring
          [ ] the maid holds the coat

      Bob wins!
      Type start to play again.

      """
  })
}

test "a refused answer is explained, changes nothing, and isn't heard by others" with scenarios {
  with_server(() => {
    start_game()
    _ = send("bob", "say the queen then tumbled in the glade\n")
    _ = receive("ann")
    everything = "look\nhand\nlines\nballad\n"
    before = send("ann", everything)

    expect send("ann", "answer 1 that night the goat fell in the glade\n")
      == "! A word doesn't rhyme with itself, and both lines end in \"glade\".\n"
    expect send("ann", "answer 1 that night the goat fell in the spring\n")
      == "! \"spring\" doesn't rhyme with \"glade\".\n"
    expect send("ann", "answer 1 the maid then stole the muddy spade\n")
      == "! Your line can't happen, because after the first line the maid isn't where the spade is.\n"
    expect send("ann", "answer 1 the queen then stole the golden spade\n")
      == "! You have no \"golden\" card to play there.\n"
    expect send("ann", "answer -7 the queen then stole the muddy spade\n")
      .starts_with("! No line -7 is waiting.")
    expect send("ann", "say the queen then stole the muddy spade\n")
      == "! That can't happen: the queen isn't where the spade is.\n"

    expect send("ann", everything) == before
    expect receive("bob") == ""
  })
}

test "an answer that races with its player's rival leaving is sung whole or not at all"
    with scenarios {
  with_server(() => {
    start_game()
    _ = send("bob", "say the queen then tumbled in the glade\n")
    _ = receive("ann")
    moves = [("ann", "answer 1 the queen then stole the muddy spade\n"), ("bob", "quit\n")]
    replies = simulate(only: [], () => tasks.map(moves, ((name, text)) => send(name, text)))
    (_, finish) = replies[0].cut_text("The ballad is finished.")
    heard = finish else panic("the game didn't end")
    if heard.contains("The ballad has no couplets.") {
      expect heard.contains("moat    the queen, the ring\n")
    } else {
      expect heard.contains("glade   the miller, the queen (holding the spade)\n")
    }
  })
}

// ## Hints

test "a turn's prompt and its hints follow what the player may do" with scenarios {
  with_server(() => {
    _ = send("ann", "join Ann\n")
    expect send("bob", "join Bob\nstart\n")
      .ends_with("Your turn. Type say LINE, or pass. Stuck? Type hint.\n")
    _ = send("bob", "say the queen then tumbled in the glade\n")
    expect receive("ann")
      .ends_with("Your turn. You may answer NUMBER LINE first. Then say LINE, or pass.\n")
    expect send("ann", "hint\n") == """
      You could: answer 1 The queen then stole the muddy spade
      Or:        say The spade fell in the jail by boat

      """
    expect send("ann", "answer 1 The queen then stole the muddy spade\n")
      .ends_with("Now say a line of your own, or pass.\n")
    expect send("ann", "hint\n") == "You could: say The maid fell in the mill, grown pale\n"
  })
}

test "with the last word and nothing to answer, the hint is to pass" with scenarios {
  with_server(() => {
    start_game()
    for _ in 0..5 {
      _ = send("bob", "pass\n")
      _ = send("ann", "pass\n")
    }

    expect receive("bob")
      .ends_with("Your turn. Finish the ballad with answer NUMBER LINE, or pass.\n")
    expect send("bob", "hint\n") == "You could: pass\n"
    expect send("bob", "ballad\n") == "The ballad has no couplets.\n"
  })
}

// With this seed, Bob holds "tumbled in", and neither player holds "hurried to".
test "out of turn, neither a refusal nor a hint gives away the current player's hand"
    with scenarios {
  with_server(() => {
    start_game()
    for move in ["say", "answer 1"] {
      for verb in ["tumbled in", "hurried to"] {
        expect send("ann", "{move} the queen then {verb} the glade\n") == "! It isn't your turn.\n"
      }
    }

    hand = send("ann", "hand\n")
    for _ in 0..10 {
      hinted = send("ann", "hint\n").trim().strip_prefix("You could: say ") else panic("no hint")
      for phrase in read_line(hinted).phrases() { expect hand.contains("\n  {phrase.text}  ") }
    }

    expect receive("bob") == ""
  })
}

test "with a seed, a hint doesn't change the next game's deal" with scenarios {
  with_server(() => {
    deals = [("plain", ""), ("hinted", "hint\n")].map(((room, question)) => {
      (ann, bob) = ("ann {room}", "bob {room}")
      _ = send(ann, "join ann {room}\n")
      _ = send(bob, "join bob {room}\nstart\n")
      _ = send(ann, question)
      for turn in 0..11 {
        _ = send(if turn % 2 == 0 { bob } else { ann }, "pass\n")
      }

      _ = receive(ann)
      (send(ann, "start\n"), receive(bob))
    })

    expect deals[0].0.contains("  [ ] the snail is in the moat\n  [ ] the king holds the ring\n")
    expect deals[1] == deals[0]
  })
}
