// Changing a name, between games and during one.
import tasks
import server/scenarios { checkpoint, close, wait }
import ../main { receive, send, start_game, welcome, with_server }

test "everyone in the room hears of a new name, and the old one is free at once" with scenarios {
  with_server(() => {
    _ = send("cy", "join anna loft\n")
    _ = send("ann", "join Ann\n")
    _ = send("bob", "join Bob\n")
    _ = receive("ann")
    expect send("ann", "rename aNNa\n") == "Ann is now called Anna.\n"
    expect receive("bob") == "Ann is now called Anna.\n"
    expect receive("cy") == ""

    expect send("dee", "join Anna\n")
      == welcome + "! Somebody in that room is already called Anna.\n"
    expect send("dee", "join Ann\n") == "Ann has joined Tavern. Here now: Anna, Bob and Ann.\n"

    // The connection that joined as Ann takes only its own seat with it.
    close("ann")
    expect receive("dee") == "Anna has left.\n"
    expect send("bob", "rename anna\n").ends_with("Anna has left.\nBob is now called Anna.\n")
  })
}

test "a refused rename is explained, and isn't heard by others" with scenarios {
  with_server(() => {
    expect send("ann", "help\n").contains("\n  rename NAME  ")
    expect send("ann", "rename Cat\n") == "! Sit down first. Type: join NAME\n"
    _ = send("ann", "join Ann\n")
    _ = send("bob", "join Bob\n")
    _ = receive("ann")

    expect send("ann", "rename\n") == "! Type: rename NAME\n"
    expect send("ann", "rename Ann Marie\n") == "! Type: rename NAME\n"
    expect send("ann", "rename a-b\n") == "! A name is 1 to 16 letters (a to z) or digits.\n"
    expect send("ann", "rename BOB\n") == "! Somebody in that room is already called Bob.\n"
    expect send("ann", "rename ann\n") == "! Somebody in that room is already called Ann.\n"
    expect receive("bob") == ""
    expect send("cy", "join Cy\n").ends_with("Here now: Ann, Bob and Cy.\n")
  })
}

test "nobody takes a bard's name, but a bard may take a name that's been given up" with scenarios {
  with_server(() => {
    expect send("ann", "join Lark\ninvite\n").ends_with("Here now: Lark and Wren (bard).\n")
    expect send("ann", "rename Wren\n") == "! Somebody in that room is already called Wren.\n"
    expect send("ann", "rename Ann\n") == "Lark is now called Ann.\n"
    expect send("ann", "invite\n")
      == "Lark (bard) has joined Tavern. Here now: Ann, Wren (bard) and Lark (bard).\n"
  })
}

test "a new name is used from then on, and lines keep the name they were signed with"
    with scenarios {
  with_server(() => {
    start_game()
    _ = send("bob", "say the queen then tumbled in the glade\nrename Rob\n")
    expect receive("ann").ends_with("Bob is now called Rob.\n")
    expect send("ann", "lines\n").ends_with("The queen then tumbled in the glade             Bob\n")
    hand = send("ann", "hand\n")
    expect send("ann", "rename Anna\n") == "Ann is now called Anna.\n"
    expect receive("bob") == "Ann is now called Anna.\n"
    expect hand.starts_with("Your hand") and send("ann", "hand\n") == hand

    answered = """
      Anna answers line 1, and it comes true:
        The queen then tumbled in the glade,            Bob
        The queen then stole the muddy spade.           Anna

      """
    expect send("ann", "answer 1 the queen then stole the muddy spade\n").starts_with(answered)
    expect receive("bob").starts_with(answered)
    heading = "== Round 2 of 5: Rob's turn =="
    expect send("ann", "say the king fell in the haunted spring\n").contains(heading)
    expect receive("bob").contains(heading)

    _ = send("bob", "answer 2 one day the snail espoused the king\npass\n")
    for _ in 0..4 {
      _ = send("ann", "pass\n")
      _ = send("bob", "pass\n")
    }

    finish = receive("ann").cut_text("The ballad is finished.").1 else panic("the game didn't end")
    expect finish.contains("""
        The queen then tumbled in the glade,            Bob
        The queen then stole the muddy spade.           Anna

        The king fell in the haunted spring,            Anna
        One day the snail espoused the king.            Rob

      """)
    expect finish.contains("The secret endings\n  Rob\n") and finish.contains("\n  Anna\n")
    expect finish.ends_with("\nRob wins!\nType start to play again.\n")

    again = "The ballad begins. Anna and Rob take turns, for 5 rounds."
    expect send("ann", "start\n").contains(again) and receive("bob").contains(again)
  })
}

test "a rename doesn't restart the clock, and its player leaves under the new name" with scenarios {
  with_server(turn_time: 5s, () => {
    _ = send("ann", "join Ann\n")
    _ = send("bob", "join Bob\n")
    start = checkpoint()
    _ = send("bob", "start\n")
    wait(3s)
    _ = send("bob", "rename Rob\n")
    expect receive("ann").ends_with("Bob is now called Rob.\n")
    expect receive("ann", 10s).starts_with("Rob is out of time.\n")
    expect 5000 <= checkpoint().at - start.at <= 7000

    _ = send("bob", "quit\n")
    heard = receive("ann")
    expect heard.starts_with("Rob has left.\n") and heard.contains("\n  Rob (who left)\n")
  })
}

test "of those who ask for one name at once, only one gets it" with scenarios {
  with_server(() => {
    for name in ["ann", "bob"] { _ = send(name, "join {name}\n") }
    asks = [("ann", "rename cy\n"), ("bob", "rename cy\n"), ("cy", "join cy\n")]
    replies = simulate(only: [], () => tasks.map(asks, ((name, text)) => send(name, text)))
    expect replies.count(reply => reply.contains("! Somebody in that room is already called Cy."))
      == 2
    expect send("dee", "join dee\n").count("Cy") == 1
  })
}

test "a line stays its author's when two players swap names" with scenarios {
  with_server(() => {
    start_game()
    _ = send("bob", "say the queen then tumbled in the glade\nrename Rob\n")
    _ = send("ann", "rename Bob\n")
    _ = send("bob", "rename Ann\n")
    _ = receive("ann")
    expect send("ann", "answer 1 the queen then stole the muddy spade\n").starts_with("""
      Bob answers line 1, and it comes true:
        The queen then tumbled in the glade,            Bob
        The queen then stole the muddy spade.           Bob
      """)
  })
}
