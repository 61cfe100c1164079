// The limits on a connection: lines that are too long, and players who read too slowly.
import server/scenarios { wait, write_bytes }
import ../main { receive, send, with_server }
import ../view

// ## Long lines

test "a command may have 256 bytes, and no more" with scenarios {
  with_server(() => {
    _ = receive("ann")
    for _ in 0..2 {
      expect send("ann", "words".pad_end(256) + "\n").starts_with("Cards for everyone")
      expect send("ann", "words".pad_end(257) + "\n").starts_with("! That's too long.")
      _ = send("ann", "join ann\n")
    }
  })
}

test "a player who is partway through too long a line isn't left behind by the news"
    with scenarios {
  with_server(() => {
    _ = send("ann", "join ann\n" + "a".repeat(300))
    for visit in 0..40 {
      _ = send("visitor{visit}", "join bob\nstart\nquit\n")
      _ = receive("ann")
    }

    expect send("ann", "\n") == "! That's too long. The limit is 256 bytes.\n"
    expect send("ann", "look\n").starts_with("! No game has begun.")
  })
}

test "however much of a line a player has typed, they hear the news, and the line is kept"
    with scenarios {
  size = each(5, 255, 256, 257, 258, 259, 100_000)
  (last_typed, rest) = each(("", "\n"), ("", "\r\n"), ("\r", "\n"))
  with_server(() => {
    _ = send("ann", "join ann\n" + "words".pad_end(size) + last_typed)
    _ = send("bob", "join bob\n")
    expect receive("ann") == "Bob has joined Tavern. Here now: Ann and Bob.\n"

    reply = if size <= 256 {
      view.of_face_up_cards()
    } else {
      "! That's too long. The limit is 256 bytes."
    }

    expect send("ann", rest + "quit\n") == "{reply}\nFarewell.\n"
  })
}

// ## Slow readers

test "a player who stops reading is disconnected, and the room goes on" with scenarios {
  with_server(() => {
    _ = send("ann", "join ann\n")
    _ = send("bob", "join bob\n")

    // Each visit sends both players about 100 bytes, and only Bob reads them.
    var heard = ""
    for visit in 0..2000 {
      _ = send("visitor{visit}", "join abcdefghijklmnop\nquit\n")
      heard = receive("bob")
      if heard.contains("Ann has left.") { break }
    }

    expect heard.contains("Ann has left.")
    expect send("cy", "join cy\n").ends_with("Here now: Bob and Cy.\n")
  })
}

test "a player who falls far behind is told so, and disconnected" with scenarios {
  with_server(() => {
    _ = send("ann", "join ann\n")

    // Each visit sends Ann a whole game, of about 3 KB.
    for visit in 0..80 {
      _ = send("visitor{visit}", "join bob\nstart\nquit\n")
      wait(200ms)
    }

    reply = write_bytes("ann", "", 1s)
    expect reply.bytes().ends_with("! You fell too far behind.\n") and reply.is_closed()
  })
}
