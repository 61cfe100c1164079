// What players are told when the server is stopped.
import tasks
import server/scenarios { checkpoint, send_sigterm, wait }
import ../main { receive, send, send_and_hear_out, start_game, with_server }

test "a shutdown tells the players, and doesn't wait for them" with scenarios {
  with_server(() => {
    _ = send("ann", "join ann\n")
    since = checkpoint()
    send_sigterm()
    expect since.exit_codes() == [0]
    expect checkpoint().at - since.at < 1000
    expect receive("ann") == "! The server is closing.\n"
  })
}

test "a shutdown doesn't say that a player has left, or read out a verdict" with scenarios {
  with_server(() => {
    start_game()
    _ = receive("bob")

    // Bob is partway through a command, so his connection outlasts Ann's.
    _ = send("bob", "lin")
    (_, heard) = tasks.all(send_sigterm, () => {
      wait(100ms)
      _ = send("ann", "lines\n")
      send("bob", "es\n")
    })

    expect heard == "No line is waiting for an answer.\n! The server is closing.\n"
  })
}

// What a player sends before a shutdown begins, and while it goes on.
table Activity | before: Str | during: Str {
  idle         | ""          | ""
  asking       | ""          | "lines\n"
  typing       | "lin"       | "es\n"
  stalled      | "lin"       | ""
}

test "whatever players are doing, a shutdown tells them only that it's closing" with scenarios {
  set_time_limit(120s)
  players = ["ann", "bob", "cy"].map(name => (name, each(Activity.all)))
  with_server(() => {
    for (name, _) in players { _ = send(name, "join {name}\n") }
    _ = send("ann", "start\n")
    for (name, activity) in players { _ = send(name, activity.before) }

    (_, heard) = tasks.all(send_sigterm, () => tasks.map_index(players.size, at => {
      (name, activity) = players[at]
      wait(100ms * (at + 1))
      send_and_hear_out(name, activity.during)
    }))

    for text in heard {
      expect text.trim_prefix("No line is waiting for an answer.\n") == "! The server is closing.\n"
    }
  })
}
