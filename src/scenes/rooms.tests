// Joining and leaving a room.
import tasks
import server/scenarios { close, wait, write_bytes }
import ../main { receive, send, start_game, welcome, with_server }

test "players hear who comes and goes in their own room" with scenarios {
  with_server(() => {
    expect send("ann", "join ann\r\n") == welcome + "Ann has joined Tavern. Here now: Ann.\n"
    expect send("cy", "join cy loft\n") == welcome + "Cy has joined Loft. Here now: Cy.\n"
    _ = send("bob", "join bob\n")
    expect receive("ann") == "Bob has joined Tavern. Here now: Ann and Bob.\n"

    reply = write_bytes("bob", "quit\n", 1s)
    expect reply.bytes() == "Farewell.\n" and reply.is_closed()
    expect receive("ann") == "Bob has left.\n"
    expect receive("cy") == ""
  })
}

test "a dropped connection frees its name" with scenarios {
  with_server(() => {
    _ = send("first", "join ann\n")
    expect send("second", "join ANN\n")
      .ends_with("! Somebody in that room is already called Ann.\n")
    close("first")
    _ = receive("second")
    expect send("second", "join ann\n") == "Ann has joined Tavern. Here now: Ann.\n"
  })
}

test "of seven who join at once, six get a seat" with scenarios {
  with_server(() => {
    replies = simulate(only: [], () => tasks.map_index(7, i => send("p{i}", "join p{i}\n")))
    expect replies.count(reply => reply.contains("has joined")) == 6
    expect replies.count(reply => reply.contains("! That room is full.")) == 1
  })
}

test "a room is forgotten when its last player leaves" with scenarios {
  with_server(() => {
    // With a fixed seed, only a new room deals the first game's cards again.
    var hands = List<Text>()
    for _ in 0..2 {
      start_game()
      hands.push(send("ann", "hand\n"))
      close("ann")
      close("bob")
      wait(1s)
    }

    expect hands[0].starts_with("Your hand") and hands[1] == hands[0]
  })
}
