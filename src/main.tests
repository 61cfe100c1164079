// These tests run the real main on a simulated network and clock, so a wait takes no time and a
// race can be repeated.
import tasks
import server/scenarios { checkpoint, close, wait, write_bytes, write_bytes_until }

pub const welcome = "Welcome to The Couplet Comes True. Type join NAME to sit down, or help.\n"

// With no turn time, the server uses its default.
pub fn with_server(seed: Int = 1, turn_time: Duration? = none, scenario: fn()) {
  var settings: List<Text> = ["--listen", "127.0.0.1:8090", "--seed", "{seed}"]
  if turn_time is some(time) { settings.append(["--turn-time", "{time}"]) }
  scenarios.run(main, settings: settings, scenario)
}

// Sends text on the named connection, which stays open, and returns what arrives in the time given.
pub fn send(connection: Str, text: Str, patience: Duration = 1s) -> Text {
  write_bytes(connection, text, patience).bytes().utf8_lossy()
}

pub fn receive(connection: Str, patience: Duration = 1s) -> Text { send(connection, "", patience) }

// Returns all that arrives until the server closes the connection.
pub fn send_and_hear_out(connection: Str, text: Str) -> Text {
  write_bytes_until(connection, text, 5s, reply => reply.is_closed()).bytes().utf8_lossy()
}

// Starts a game, and reads all that's been sent. With seed 1, Bob opens.
pub fn start_game() {
  _ = send("ann", "join ann\n")
  _ = send("bob", "join bob\nstart\n")
  expect receive("ann").contains("== Round 1 of 5: Bob's turn ==")
}

// ## Renaming

test "everyone in the room hears of a new name, and the old one is free at once" with scenarios {
  with_server(() => {
    _ = send("cy", "join anna loft\n")
    _ = send("ann", "join Ann\n")
    _ = send("bob", "join Bob\n")
    _ = receive("ann")
    expect send("ann", "rename aNNa\n") == "Ann is now called Anna.\n"
    expect receive("bob") == "Ann is now called Anna.\n"
    expect receive("cy") == ""

    expect send("dee", "join Anna\n")
      == welcome + "! Somebody in that room is already called Anna.\n"
    expect send("dee", "join Ann\n") == "Ann has joined Tavern. Here now: Anna, Bob and Ann.\n"

    // The connection that joined as Ann takes only its own seat with it.
    close("ann")
    expect receive("dee") == "Anna has left.\n"
    expect send("bob", "rename anna\n").ends_with("Anna has left.\nBob is now called Anna.\n")
  })
}

test "a refused rename is explained, and isn't heard by others" with scenarios {
  with_server(() => {
    expect send("ann", "help\n").contains("\n  rename NAME  ")
    expect send("ann", "rename Cat\n") == "! Sit down first. Type: join NAME\n"
    _ = send("ann", "join Ann\n")
    _ = send("bob", "join Bob\n")
    _ = receive("ann")

    expect send("ann", "rename\n") == "! Type: rename NAME\n"
    expect send("ann", "rename Ann Marie\n") == "! Type: rename NAME\n"
    expect send("ann", "rename a-b\n") == "! A name is 1 to 16 letters (a to z) or digits.\n"
    expect send("ann", "rename BOB\n") == "! Somebody in that room is already called Bob.\n"
    expect send("ann", "rename ann\n") == "! Somebody in that room is already called Ann.\n"
    expect receive("bob") == ""
    expect send("cy", "join Cy\n").ends_with("Here now: Ann, Bob and Cy.\n")
  })
}

test "nobody takes a bard's name, but a bard may take a name that's been given up" with scenarios {
  with_server(() => {
    expect send("ann", "join Lark\ninvite\n").ends_with("Here now: Lark and Wren (bard).\n")
    expect send("ann", "rename Wren\n") == "! Somebody in that room is already called Wren.\n"
    expect send("ann", "rename Ann\n") == "Lark is now called Ann.\n"
    expect send("ann", "invite\n")
      == "Lark (bard) has joined Tavern. Here now: Ann, Wren (bard) and Lark (bard).\n"
  })
}

test "a new name is used from then on, and lines keep the name they were signed with"
    with scenarios {
  with_server(() => {
    start_game()
    _ = send("bob", "say the queen then tumbled in the glade\nrename Rob\n")
    expect receive("ann").ends_with("Bob is now called Rob.\n")
    expect send("ann", "lines\n").ends_with("The queen then tumbled in the glade             Bob\n")
    hand = send("ann", "hand\n")
    expect send("ann", "rename Anna\n") == "Ann is now called Anna.\n"
    expect receive("bob") == "Ann is now called Anna.\n"
    expect hand.starts_with("Your hand") and send("ann", "hand\n") == hand

    answered = """
      Anna answers line 1, and it comes true:
        The queen then tumbled in the glade,            Bob
        The queen then stole the muddy spade.           Anna

      """
    expect send("ann", "answer 1 the queen then stole the muddy spade\n").starts_with(answered)
    expect receive("bob").starts_with(answered)
    heading = "== Round 2 of 5: Rob's turn =="
    expect send("ann", "say the king fell in the haunted spring\n").contains(heading)
    expect receive("bob").contains(heading)

    _ = send("bob", "answer 2 one day the snail espoused the king\npass\n")
    for _ in 0..4 {
      _ = send("ann", "pass\n")
      _ = send("bob", "pass\n")
    }

    finish = receive("ann").cut_text("The ballad is finished.").1 else panic("the game didn't end")
    expect finish.contains("""
        The queen then tumbled in the glade,            Bob
        The queen then stole the muddy spade.           Anna

        The king fell in the haunted spring,            Anna
        One day the snail espoused the king.            Rob

      """)
    expect finish.contains("The secret endings\n  Rob\n") and finish.contains("\n  Anna\n")
    expect finish.ends_with("\nRob wins!\nType start to play again.\n")

    again = "The ballad begins. Anna and Rob take turns, for 5 rounds."
    expect send("ann", "start\n").contains(again) and receive("bob").contains(again)
  })
}

test "a rename doesn't restart the clock, and its player leaves under the new name" with scenarios {
  with_server(turn_time: 5s, () => {
    _ = send("ann", "join Ann\n")
    _ = send("bob", "join Bob\n")
    start = checkpoint()
    _ = send("bob", "start\n")
    wait(3s)
    _ = send("bob", "rename Rob\n")
    expect receive("ann").ends_with("Bob is now called Rob.\n")
    expect receive("ann", 10s).starts_with("Rob is out of time.\n")
    expect 5000 <= checkpoint().at - start.at <= 7000

    _ = send("bob", "quit\n")
    heard = receive("ann")
    expect heard.starts_with("Rob has left.\n") and heard.contains("\n  Rob (who left)\n")
  })
}

test "of those who ask for one name at once, only one gets it" with scenarios {
  with_server(() => {
    for name in ["ann", "bob"] { _ = send(name, "join {name}\n") }
    asks = [("ann", "rename cy\n"), ("bob", "rename cy\n"), ("cy", "join cy\n")]
    replies = simulate(only: [], () => tasks.map(asks, ((name, text)) => send(name, text)))
    expect replies.count(reply => reply.contains("! Somebody in that room is already called Cy."))
      == 2
    expect send("dee", "join dee\n").count("Cy") == 1
  })
}

test "a line stays its author's when two players swap names" with scenarios {
  with_server(() => {
    start_game()
    _ = send("bob", "say the queen then tumbled in the glade\nrename Rob\n")
    _ = send("ann", "rename Bob\n")
    _ = send("bob", "rename Ann\n")
    _ = receive("ann")
    expect send("ann", "answer 1 the queen then stole the muddy spade\n").starts_with("""
      Bob answers line 1, and it comes true:
        The queen then tumbled in the glade,            Bob
        The queen then stole the muddy spade.           Bob
      """)
  })
}

// ## Floods
//
// Work takes no time here, so a player who reads straight after a flood is reading promptly.
// test/run.stet sends longer ones, to a player who reads 100 KB a second.

test "a player can't win by renaming until their rival is disconnected" with scenarios {
  with_server(() => {
    start_game()
    _ = send("bob", "say the queen then tumbled in the glade\n")
    _ = send("ann", "answer 1 the queen then stole the muddy spade\n")
    _ = send("ann", "say the king fell in the haunted spring\n")
    _ = send("bob", "answer 2 one day the snail espoused the king\npass\n")

    heard = send("bob", "rename Abcdefghijklmnop\nrename Bbcdefghijklmnop\n".repeat(2500))
    expect heard.count("\n") == 5000
    expect receive("ann").count("! ") == 0
    expect send("ann", "pass\n").starts_with("Ann passes.\n\n== Round 3 of 5: ")
  })
}

test "a stranger can't throw a player out by inviting and dismissing a bard" with scenarios {
  with_server(() => {
    _ = send("ann", "join ann\n")
    _ = send("eve", "join eve\n" + "invite\ndismiss Lark\n".repeat(2500))
    close("eve")
    expect receive("ann").ends_with("Eve has left.\n")
    expect send("ann", "look\n").starts_with("! No game has begun.")
  })
}

test "strangers can't throw a player out by coming and going" with scenarios {
  set_time_limit(120s)
  (command, visits) = each(("start\n", 100), ("", 1500))
  with_server(() => {
    _ = send("cat", "join cat\n")
    _ = tasks.map_index(visits, max_tasks: 100, visit => {
      wait(1ms * (visit % 100))
      _ = send("visitor{visit}", "join v{visit.zero_pad(15)}\n{command}quit\n")
      close("visitor{visit}")
    })

    expect receive("cat").count("! ") == 0
    expect send("cat", "look\n").starts_with("! No game has begun.")
  })
}

const too_fast = "! Too much is happening in that room at once. Try again in a moment.\n"

test "a room can be set up all at once" with scenarios {
  with_server(() => {
    dismissals = ["Lark", "Wren", "Finch", "Robin", "Thrush"].map(name => "dismiss {name}\n")
    setup = "invite\n".repeat(5) + dismissals.join("") + "rename A\nrename B\nrename Ann\n"
    replies = tasks.map_index(6, i => {
      if i == 0 { return send("ann", "join Ann\n" + setup) }
      wait(50ms)
      send("p{i}", "join p{i}\nrename q{i}\n")
    })

    expect replies.all(reply => not reply.contains("!")) and replies[0].count("is now called") == 8
    expect send("ann", "start\n").contains("The ballad begins.")
  })
}

// Sends these once Bob has used up the Tavern's allowance, and before any of it has come back.
fn amid_a_flood(commands: [(Str, Str)]) -> List<Text> {
  tasks.map_index(commands.size + 1, at => {
    if at == commands.size { return send("bob", "rename Rob\nrename Bob\n".repeat(50)) }
    wait(50ms)
    send(commands[at].0, commands[at].1)
  })
}

test "a command that comes too fast is refused, and nobody else hears of it" with scenarios {
  with_server(() => {
    _ = send("ann", "join ann\ninvite\n")
    _ = send("bob", "join bob\n")
    replies = amid_a_flood([
      ("ann", "rename Anna\ninvite\ndismiss Lark\nstart\n"),
      ("cy", "join cy\n"),
      ("dee", "join dee loft\ninvite\n"),
    ])

    expect replies[0].ends_with(too_fast.repeat(4)) and replies[0].count("!") == 4
    expect replies[1] == welcome + too_fast
    expect replies[2].ends_with("Here now: Dee and Lark (bard).\n")
    expect replies[3].replace(too_fast, "").lines().all(row => row.contains("ob is now called"))
    expect send("cy", "join cy\n").contains("Here now: Ann, Lark (bard), ")
  })
}

test "a flood doesn't hold up another player's move, hint, look or quit" with scenarios {
  with_server(() => {
    start_game()
    _ = send("bob", "say the queen then tumbled in the glade\n")
    moves = "answer 1 the queen then stole the muddy spade\nsay the king fell in the haunted spring"
    replies = amid_a_flood([("ann", "hint\nlook\n{moves}\nrename Anna\nquit\n")])
    for part in ["You could: ", "\nThe village", "Ann answers line 1", "Ann says line 2"] {
      expect replies[0].contains(part)
    }

    expect replies[0].count("! ") == 1 and replies[0].ends_with(too_fast + "Farewell.\n")
  })
}
