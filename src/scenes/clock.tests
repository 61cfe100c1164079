// The time that a person has for each move.
import tasks
import server/scenarios { wait }
import ../main { receive, send, start_game, with_server }

test "a slow player is warned and then passed, however much they look around" with scenarios {
  with_server(() => {
    start_game()
    wait(140s)
    _ = send("bob", "look\nhint\nsay the goat fell in the moat at will\n")
    wait(15s)
    expect receive("bob") == "You have 30s left.\n"
    expect receive("ann") == ""
    wait(26s)
    expect receive("ann").starts_with("Bob is out of time.\nBob passes.\n\n== Round 1 of 5: Ann's")
  })
}

test "--turn-time sets the clock, and a short turn has no warning" with scenarios {
  with_server(turn_time: 20s, () => {
    start_game()
    wait(15s)
    expect receive("bob") == ""
    wait(5s)
    expect receive("bob").starts_with("Bob is out of time.\n")
  })
}

test "every room's clock runs out on time, however many are due at once" with scenarios {
  with_server(() => {
    _ = tasks.map_index(10, room => {
      _ = send("ann{room}", "join ann room{room}\n")
      send("bob{room}", "join bob room{room}\nstart\n")
    })

    wait(182s)
    heard = tasks.map_index(10, room => receive("ann{room}", 10ms))
    expect heard.all(text => text.contains("Bob is out of time.\n"))
  })
}

test "an answer starts the clock again" with scenarios {
  with_server(() => {
    start_game()
    _ = send("bob", "say the queen then tumbled in the glade\n")
    wait(170s)
    _ = send("ann", "answer 1 the queen then stole the muddy spade\n")
    wait(170s)
    expect send("ann", "say the goat went marching to the spring\n").contains("Ann says line 2")
  })
}

test "a game that everyone ignores still ends, and its players keep their seats" with scenarios {
  with_server(() => {
    start_game()
    wait(1h)
    heard = receive("ann")
    expect heard.count("is out of time.") == 11 and heard.ends_with("Type start to play again.\n")
  })
}
