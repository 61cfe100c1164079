// These tests run the real main on a simulated network and clock, so a wait takes no time and a
// race can be repeated.
import random
import tasks
import server/scenarios { checkpoint, close, send_sigterm, wait, write_bytes, write_bytes_until }
import ./fixtures { read_line }
import ./view
import ./village { Village }

pub const welcome = "Welcome to The Couplet Comes True. Type join NAME to sit down, or help.\n"

// With no turn time, the server uses its default.
pub fn with_server(seed: Int = 1, turn_time: Duration? = none, scenario: fn()) {
  var settings: List<Text> = ["--listen", "127.0.0.1:8090", "--seed", "{seed}"]
  if turn_time is some(time) { settings.append(["--turn-time", "{time}"]) }
  scenarios.run(main, settings: settings, scenario)
}

// Sends text on the named connection, which stays open, and returns what arrives in the time given.
pub fn send(connection: Str, text: Str, patience: Duration = 1s) -> Text {
  write_bytes(connection, text, patience).bytes().utf8_lossy()
}

pub fn receive(connection: Str, patience: Duration = 1s) -> Text { send(connection, "", patience) }

// Returns all that arrives until the server closes the connection.
pub fn send_and_hear_out(connection: Str, text: Str) -> Text {
  write_bytes_until(connection, text, 5s, reply => reply.is_closed()).bytes().utf8_lossy()
}

// Starts a game, and reads all that's been sent. With seed 1, Bob opens.
pub fn start_game() {
  _ = send("ann", "join ann\n")
  _ = send("bob", "join bob\nstart\n")
  expect receive("ann").contains("== Round 1 of 5: Bob's turn ==")
}

// ## Bards

test "bards take the free names, and give up their seats to people" with scenarios {
  with_server(() => {
    _ = send("wren", "join wren\n")
    expect send("wren", "invite\n")
      == "Lark (bard) has joined Tavern. Here now: Wren and Lark (bard).\n"
    expect send("wren", "invite\n".repeat(4)).ends_with(
      "Wren, Lark (bard), Finch (bard), Robin (bard), Thrush (bard) and Linnet (bard).\n"
    )
    expect send("wren", "invite\n") == "! The room is full.\n"
    expect send("wren", "dismiss Wren\n") == "! No bard here is called Wren.\n"
    expect send("wren", "dismiss Bob\n") == "! No bard here is called Bob.\n"

    _ = receive("bob")
    for name in ["Lark", "Linnet"] {
      expect send("bob", "join {name.lower_ascii()}\n")
        == "! Somebody in that room is already called {name}.\n"
    }

    expect receive("wren") == ""
    arrival = "Bob has joined Tavern. Here now: "
      + "Wren, Lark (bard), Finch (bard), Robin (bard), Thrush (bard) and Bob.\n"
    expect send("bob", "join Bob\n") == arrival
    expect receive("wren") == "Linnet (bard) has left.\n" + arrival

    expect send("bob", "dismiss finch\n") == "Finch (bard) has left.\n"
    expect send("bob", "invite\n").starts_with("Finch (bard) has joined")
    _ = send("cat", "join cat\n")
    expect receive("bob")
      == "Finch (bard) has left.\nCat has joined Tavern. Here now: "
        + "Wren, Lark (bard), Robin (bard), Thrush (bard), Bob and Cat.\n"
  })
}

test "bards come and go only between games, at the word of someone in their room" with scenarios {
  with_server(() => {
    expect send("ann", "help\n").contains("\n  invite  ")
    expect send("ann", "help\n").contains("\n  dismiss NAME  ")
    _ = send("ann", "join ann\ninvite\n")
    _ = receive("bob")
    expect send("bob", "invite\ndismiss lark\n") == "! Sit down first. Type: join NAME\n".repeat(2)
    expect send("bob", "join bob loft\ndismiss lark\n")
      .ends_with("! No bard here is called Lark.\n")

    expect send("ann", "start\n").contains("Lark (bard) and Ann take turns, for 5 rounds.")
    expect send("ann", "invite\ndismiss lark\n")
      == "! Bards only come and go between games.\n".repeat(2)
  })
}

test "a game with bards goes on until the last person leaves, and then its room goes"
    with scenarios {
  with_server(() => {
    _ = send("ann", "join ann\n")
    expect send("bob", "join bob\ninvite\ninvite\nstart\n").contains("take turns, for 4 rounds.")
    _ = send("bob", "quit\n")
    heard = send("ann", "look\n")
    expect heard.contains("Bob has left.\n") and not heard.contains("The ballad is finished.")
    expect send("cat", "join cat\n").contains("! A game is under way in that room.")

    _ = send("ann", "quit\n")
    expect send("cat", "join cat\n") == "Cat has joined Tavern. Here now: Cat.\n"
  })
}

test "however joins and invitations race, people get the seats first" with scenarios {
  with_server(() => {
    replies = simulate(only: [], () => {
      tasks.map_index(7, i => send("p{i}", "join p{i}\ninvite\ninvite\n"))
    })

    expect replies.count(reply => reply.contains("! That room is full.")) == 1
    seated = replies.find_where(reply => reply.contains("has joined")) else panic("nobody joined")
    heard = send("p{seated}", "start\n")
    expect heard.contains("The ballad begins.") and heard.count("(bard)") == 0
  })
}

// Ann sits down, invites Lark and starts a game. The scenario is given all that she has heard.
fn with_lark(seed: Int, turn_time: Duration, scenario: fn(Text)) {
  with_server(seed, turn_time, () => scenario(send("ann", "join ann\ninvite\nstart\n")))
}

// Returns Lark's next move, having checked that it comes one to three seconds after the last move.
// A read ends 100 ms after its text arrives, so that's as true of the ends of two reads.
fn larks_move() -> Text {
  since = checkpoint()
  heard = receive("ann", 5s)
  expect 1000 <= checkpoint().at - since.at <= 3000
  heard
}

// The village as it would be if the first row of this text came true. Ann has to find it unchanged
// since the deal.
fn village_if(said: Str, seed: Int) -> Village {
  var room_rng = random.new(seed)
  var game_rng = random.new(room_rng.next())
  dealt = Village.scattered(edit game_rng)
  expect send("ann", "look\n") == view.of_village(dealt) + "\n"
  dealt.after(read_line(said.cut('\n').0).event) else panic("that line can't happen")
}

test "a bard answers and then says a line, but won't answer to its own loss" with scenarios {
  with_lark(5, 3m, deal => {
    expect deal.contains("Lark (bard) has joined Tavern. Here now: Ann and Lark (bard).\n")
    expect deal.contains("Ann and Lark (bard) take turns, for 5 rounds.")
    expect deal.contains("== Round 1 of 5: Ann's turn ==")
    expect deal.count("Your secret ending") == 1 and not deal.contains("the snail holds the coat")

    expect send("ann", "say the coat fell in the famous moat\n").ends_with("Lark's turn ==\n")
    answer = larks_move()
    expect answer.starts_with("""
      Lark answers line 1, and it comes true:
        The coat fell in the famous moat,               Ann
        The miller found the maid to gloat.             Lark
      The village
      """)
    expect not answer.contains("Your") and not answer.contains("Now say")
    said = larks_move().strip_prefix("Lark says line 2: ") else panic("Lark said no line")
    line = read_line(said.cut('\n').0)
    expect line.event == :grab(:snail, :coat) and line.phrases().has(:purloined)

    expect send("ann", "invite\ndismiss Lark\n")
      == "! Bards only come and go between games.\n".repeat(2)
    expect send("ann", "say the miller then pursued the snail\n").starts_with("Ann says line 3")
    expect larks_move().starts_with("Lark says line 4")
  })
}

test "a bard answers when that leaves it no worse off" with scenarios {
  with_lark(4, 3m, _ => {
    _ = send("ann", "say the maid went marching to the mill\n")
    rows = larks_move().lines().map(row => Text(row))
    expect rows[0] == "Lark answers line 1, and it comes true:"
    expect read_line(rows[2].trim_suffix("Lark")).event == :grab(:king, :quill)
  })
}

test "a bard with no legal answer says a line, which waits as anyone's does" with scenarios {
  with_lark(4, 3m, _ => {
    _ = send("ann", "say the king went marching to the mill\n")
    said = larks_move().strip_prefix("Lark says line 2: ") else panic("Lark said no line")
    expect village_if(said, 4).place_of(:maid) == :glade
  })
}

test "a bard never runs out of time or answers itself, and stays for the next game" with scenarios {
  with_lark(1, 1s, _ => {
    said = larks_move().strip_prefix("Lark says line 1: ") else panic("Lark said no line")
    expect village_if(said, 1).place_of(:queen) == :glade

    wait(1m)
    heard = receive("ann")
    expect heard.count("Ann is out of time.") == 5 and heard.count("is out of time.") == 5
    expect heard.contains("== The last word: Lark's turn ==\nLark passes.\n")
    expect heard.contains("The ballad has no couplets.")
    expect heard.contains("""
        Lark (bard)
          [ ] the queen is in the glade
          [ ] the snail is married to the king
        Ann
      """)
    again = send("ann", "start\n")
    expect again.contains("The ballad begins.") and again.contains("Lark (bard)")
  })
}

test "a bard keeps its pace amid other commands, whenever its turn begins" with scenarios {
  set_time_limit(120s)
  (lateness, turn_time) = (100ms * each(0..10), each(2s, 3m))
  chatter = each("", "look\nhint\npass\nstart\ninvite\n")
  with_lark(5, turn_time, _ => {
    wait(lateness)
    _ = send("ann", "say the coat fell in the famous moat\n")
    for move in ["Lark answers", "Lark says"] {
      since = checkpoint()
      while not send("ann", chatter, 100ms).contains(move) {
        expect checkpoint().at - since.at <= 3000
      }

      expect 1000 <= checkpoint().at - since.at <= 3000
    }
  })
}

test "no bard moves during a shutdown, so none can bring on a verdict" with scenarios {
  with_lark(1, 3m, _ => {
    for _ in 0..5 {
      _ = larks_move()
      _ = send("ann", "pass\n")
    }

    // Lark has the last word, and Ann's half-typed command holds the shutdown open.
    _ = send("ann", "lin", 10ms)
    (_, heard) = tasks.all(send_sigterm, () => send_and_hear_out("ann", ""))
    expect heard == "! The server is closing.\n"
  })
}

// ## Renaming

test "everyone in the room hears of a new name, and the old one is free at once" with scenarios {
  with_server(() => {
    _ = send("cy", "join anna loft\n")
    _ = send("ann", "join Ann\n")
    _ = send("bob", "join Bob\n")
    _ = receive("ann")
    expect send("ann", "rename aNNa\n") == "Ann is now called Anna.\n"
    expect receive("bob") == "Ann is now called Anna.\n"
    expect receive("cy") == ""

    expect send("dee", "join Anna\n")
      == welcome + "! Somebody in that room is already called Anna.\n"
    expect send("dee", "join Ann\n") == "Ann has joined Tavern. Here now: Anna, Bob and Ann.\n"

    // The connection that joined as Ann takes only its own seat with it.
    close("ann")
    expect receive("dee") == "Anna has left.\n"
    expect send("bob", "rename anna\n").ends_with("Anna has left.\nBob is now called Anna.\n")
  })
}

test "a refused rename is explained, and isn't heard by others" with scenarios {
  with_server(() => {
    expect send("ann", "help\n").contains("\n  rename NAME  ")
    expect send("ann", "rename Cat\n") == "! Sit down first. Type: join NAME\n"
    _ = send("ann", "join Ann\n")
    _ = send("bob", "join Bob\n")
    _ = receive("ann")

    expect send("ann", "rename\n") == "! Type: rename NAME\n"
    expect send("ann", "rename Ann Marie\n") == "! Type: rename NAME\n"
    expect send("ann", "rename a-b\n") == "! A name is 1 to 16 letters (a to z) or digits.\n"
    expect send("ann", "rename BOB\n") == "! Somebody in that room is already called Bob.\n"
    expect send("ann", "rename ann\n") == "! Somebody in that room is already called Ann.\n"
    expect receive("bob") == ""
    expect send("cy", "join Cy\n").ends_with("Here now: Ann, Bob and Cy.\n")
  })
}

test "nobody takes a bard's name, but a bard may take a name that's been given up" with scenarios {
  with_server(() => {
    expect send("ann", "join Lark\ninvite\n").ends_with("Here now: Lark and Wren (bard).\n")
    expect send("ann", "rename Wren\n") == "! Somebody in that room is already called Wren.\n"
    expect send("ann", "rename Ann\n") == "Lark is now called Ann.\n"
    expect send("ann", "invite\n")
      == "Lark (bard) has joined Tavern. Here now: Ann, Wren (bard) and Lark (bard).\n"
  })
}

test "a new name is used from then on, and lines keep the name they were signed with"
    with scenarios {
  with_server(() => {
    start_game()
    _ = send("bob", "say the queen then tumbled in the glade\nrename Rob\n")
    expect receive("ann").ends_with("Bob is now called Rob.\n")
    expect send("ann", "lines\n").ends_with("The queen then tumbled in the glade             Bob\n")
    hand = send("ann", "hand\n")
    expect send("ann", "rename Anna\n") == "Ann is now called Anna.\n"
    expect receive("bob") == "Ann is now called Anna.\n"
    expect hand.starts_with("Your hand") and send("ann", "hand\n") == hand

    answered = """
      Anna answers line 1, and it comes true:
        The queen then tumbled in the glade,            Bob
        The queen then stole the muddy spade.           Anna

      """
    expect send("ann", "answer 1 the queen then stole the muddy spade\n").starts_with(answered)
    expect receive("bob").starts_with(answered)
    heading = "== Round 2 of 5: Rob's turn =="
    expect send("ann", "say the king fell in the haunted spring\n").contains(heading)
    expect receive("bob").contains(heading)

    _ = send("bob", "answer 2 one day the snail espoused the king\npass\n")
    for _ in 0..4 {
      _ = send("ann", "pass\n")
      _ = send("bob", "pass\n")
    }

    finish = receive("ann").cut_text("The ballad is finished.").1 else panic("the game didn't end")
    expect finish.contains("""
        The queen then tumbled in the glade,            Bob
        The queen then stole the muddy spade.           Anna

        The king fell in the haunted spring,            Anna
        One day the snail espoused the king.            Rob

      """)
    expect finish.contains("The secret endings\n  Rob\n") and finish.contains("\n  Anna\n")
    expect finish.ends_with("\nRob wins!\nType start to play again.\n")

    again = "The ballad begins. Anna and Rob take turns, for 5 rounds."
    expect send("ann", "start\n").contains(again) and receive("bob").contains(again)
  })
}

test "a rename doesn't restart the clock, and its player leaves under the new name" with scenarios {
  with_server(turn_time: 5s, () => {
    _ = send("ann", "join Ann\n")
    _ = send("bob", "join Bob\n")
    start = checkpoint()
    _ = send("bob", "start\n")
    wait(3s)
    _ = send("bob", "rename Rob\n")
    expect receive("ann").ends_with("Bob is now called Rob.\n")
    expect receive("ann", 10s).starts_with("Rob is out of time.\n")
    expect 5000 <= checkpoint().at - start.at <= 7000

    _ = send("bob", "quit\n")
    heard = receive("ann")
    expect heard.starts_with("Rob has left.\n") and heard.contains("\n  Rob (who left)\n")
  })
}

test "of those who ask for one name at once, only one gets it" with scenarios {
  with_server(() => {
    for name in ["ann", "bob"] { _ = send(name, "join {name}\n") }
    asks = [("ann", "rename cy\n"), ("bob", "rename cy\n"), ("cy", "join cy\n")]
    replies = simulate(only: [], () => tasks.map(asks, ((name, text)) => send(name, text)))
    expect replies.count(reply => reply.contains("! Somebody in that room is already called Cy."))
      == 2
    expect send("dee", "join dee\n").count("Cy") == 1
  })
}

test "a line stays its author's when two players swap names" with scenarios {
  with_server(() => {
    start_game()
    _ = send("bob", "say the queen then tumbled in the glade\nrename Rob\n")
    _ = send("ann", "rename Bob\n")
    _ = send("bob", "rename Ann\n")
    _ = receive("ann")
    expect send("ann", "answer 1 the queen then stole the muddy spade\n").starts_with("""
      Bob answers line 1, and it comes true:
        The queen then tumbled in the glade,            Bob
        The queen then stole the muddy spade.           Bob
      """)
  })
}

// ## Floods
//
// Work takes no time here, so a player who reads straight after a flood is reading promptly.
// test/run.stet sends longer ones, to a player who reads 100 KB a second.

test "a player can't win by renaming until their rival is disconnected" with scenarios {
  with_server(() => {
    start_game()
    _ = send("bob", "say the queen then tumbled in the glade\n")
    _ = send("ann", "answer 1 the queen then stole the muddy spade\n")
    _ = send("ann", "say the king fell in the haunted spring\n")
    _ = send("bob", "answer 2 one day the snail espoused the king\npass\n")

    heard = send("bob", "rename Abcdefghijklmnop\nrename Bbcdefghijklmnop\n".repeat(2500))
    expect heard.count("\n") == 5000
    expect receive("ann").count("! ") == 0
    expect send("ann", "pass\n").starts_with("Ann passes.\n\n== Round 3 of 5: ")
  })
}

test "a stranger can't throw a player out by inviting and dismissing a bard" with scenarios {
  with_server(() => {
    _ = send("ann", "join ann\n")
    _ = send("eve", "join eve\n" + "invite\ndismiss Lark\n".repeat(2500))
    close("eve")
    expect receive("ann").ends_with("Eve has left.\n")
    expect send("ann", "look\n").starts_with("! No game has begun.")
  })
}

test "strangers can't throw a player out by coming and going" with scenarios {
  set_time_limit(120s)
  (command, visits) = each(("start\n", 100), ("", 1500))
  with_server(() => {
    _ = send("cat", "join cat\n")
    _ = tasks.map_index(visits, max_tasks: 100, visit => {
      wait(1ms * (visit % 100))
      _ = send("visitor{visit}", "join v{visit.zero_pad(15)}\n{command}quit\n")
      close("visitor{visit}")
    })

    expect receive("cat").count("! ") == 0
    expect send("cat", "look\n").starts_with("! No game has begun.")
  })
}

const too_fast = "! Too much is happening in that room at once. Try again in a moment.\n"

test "a room can be set up all at once" with scenarios {
  with_server(() => {
    dismissals = ["Lark", "Wren", "Finch", "Robin", "Thrush"].map(name => "dismiss {name}\n")
    setup = "invite\n".repeat(5) + dismissals.join("") + "rename A\nrename B\nrename Ann\n"
    replies = tasks.map_index(6, i => {
      if i == 0 { return send("ann", "join Ann\n" + setup) }
      wait(50ms)
      send("p{i}", "join p{i}\nrename q{i}\n")
    })

    expect replies.all(reply => not reply.contains("!")) and replies[0].count("is now called") == 8
    expect send("ann", "start\n").contains("The ballad begins.")
  })
}

// Sends these once Bob has used up the Tavern's allowance, and before any of it has come back.
fn amid_a_flood(commands: [(Str, Str)]) -> List<Text> {
  tasks.map_index(commands.size + 1, at => {
    if at == commands.size { return send("bob", "rename Rob\nrename Bob\n".repeat(50)) }
    wait(50ms)
    send(commands[at].0, commands[at].1)
  })
}

test "a command that comes too fast is refused, and nobody else hears of it" with scenarios {
  with_server(() => {
    _ = send("ann", "join ann\ninvite\n")
    _ = send("bob", "join bob\n")
    replies = amid_a_flood([
      ("ann", "rename Anna\ninvite\ndismiss Lark\nstart\n"),
      ("cy", "join cy\n"),
      ("dee", "join dee loft\ninvite\n"),
    ])

    expect replies[0].ends_with(too_fast.repeat(4)) and replies[0].count("!") == 4
    expect replies[1] == welcome + too_fast
    expect replies[2].ends_with("Here now: Dee and Lark (bard).\n")
    expect replies[3].replace(too_fast, "").lines().all(row => row.contains("ob is now called"))
    expect send("cy", "join cy\n").contains("Here now: Ann, Lark (bard), ")
  })
}

test "a flood doesn't hold up another player's move, hint, look or quit" with scenarios {
  with_server(() => {
    start_game()
    _ = send("bob", "say the queen then tumbled in the glade\n")
    moves = "answer 1 the queen then stole the muddy spade\nsay the king fell in the haunted spring"
    replies = amid_a_flood([("ann", "hint\nlook\n{moves}\nrename Anna\nquit\n")])
    for part in ["You could: ", "\nThe village", "Ann answers line 1", "Ann says line 2"] {
      expect replies[0].contains(part)
    }

    expect replies[0].count("! ") == 1 and replies[0].ends_with(too_fast + "Farewell.\n")
  })
}
