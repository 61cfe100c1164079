// Bards, the players that the server runs.
import random
import tasks
import server/scenarios { checkpoint, send_sigterm, wait }
import ../fixtures { read_line }
import ../main { receive, send, send_and_hear_out, with_server }
import ../view
import ../village { Village }

// Ann sits down, invites Lark and starts a game. The scenario is given all that she has heard.
fn with_lark(seed: Int, turn_time: Duration, scenario: fn(Text)) {
  with_server(seed, turn_time, () => scenario(send("ann", "join ann\ninvite\nstart\n")))
}

// Returns Lark's next move, having checked that it comes one to three seconds after the last move.
// A read ends 100 ms after its text arrives, so that's as true of the ends of two reads.
fn larks_move() -> Text {
  since = checkpoint()
  heard = receive("ann", 5s)
  expect 1000 <= checkpoint().at - since.at <= 3000
  heard
}

// The village as it would be if the first row of this text came true. Ann has to find it unchanged
// since the deal.
fn village_if(said: Str, seed: Int) -> Village {
  var room_rng = random.new(seed)
  var game_rng = random.new(room_rng.next())
  dealt = Village.scattered(edit game_rng)
  expect send("ann", "look\n") == view.of_village(dealt) + "\n"
  dealt.after(read_line(said.cut('\n').0).event) else panic("that line can't happen")
}

// ## Coming and going

test "bards take the free names, and give up their seats to people" with scenarios {
  with_server(() => {
    _ = send("wren", "join wren\n")
    expect send("wren", "invite\n")
      == "Lark (bard) has joined Tavern. Here now: Wren and Lark (bard).\n"
    expect send("wren", "invite\n".repeat(4)).ends_with(
      "Wren, Lark (bard), Finch (bard), Robin (bard), Thrush (bard) and Linnet (bard).\n"
    )
    expect send("wren", "invite\n") == "! The room is full.\n"
    expect send("wren", "dismiss Wren\n") == "! No bard here is called Wren.\n"
    expect send("wren", "dismiss Bob\n") == "! No bard here is called Bob.\n"

    _ = receive("bob")
    for name in ["Lark", "Linnet"] {
      expect send("bob", "join {name.lower_ascii()}\n")
        == "! Somebody in that room is already called {name}.\n"
    }

    expect receive("wren") == ""
    arrival = "Bob has joined Tavern. Here now: "
      + "Wren, Lark (bard), Finch (bard), Robin (bard), Thrush (bard) and Bob.\n"
    expect send("bob", "join Bob\n") == arrival
    expect receive("wren") == "Linnet (bard) has left.\n" + arrival

    expect send("bob", "dismiss finch\n") == "Finch (bard) has left.\n"
    expect send("bob", "invite\n").starts_with("Finch (bard) has joined")
    _ = send("cat", "join cat\n")
    expect receive("bob")
      == "Finch (bard) has left.\nCat has joined Tavern. Here now: "
        + "Wren, Lark (bard), Robin (bard), Thrush (bard), Bob and Cat.\n"
  })
}

test "bards come and go only between games, at the word of someone in their room" with scenarios {
  with_server(() => {
    expect send("ann", "help\n").contains("\n  invite  ")
    expect send("ann", "help\n").contains("\n  dismiss NAME  ")
    _ = send("ann", "join ann\ninvite\n")
    _ = receive("bob")
    expect send("bob", "invite\ndismiss lark\n") == "! Sit down first. Type: join NAME\n".repeat(2)
    expect send("bob", "join bob loft\ndismiss lark\n")
      .ends_with("! No bard here is called Lark.\n")

    expect send("ann", "start\n").contains("Lark (bard) and Ann take turns, for 5 rounds.")
    expect send("ann", "invite\ndismiss lark\n")
      == "! Bards only come and go between games.\n".repeat(2)
  })
}

test "a game with bards goes on until the last person leaves, and then its room goes"
    with scenarios {
  with_server(() => {
    _ = send("ann", "join ann\n")
    expect send("bob", "join bob\ninvite\ninvite\nstart\n").contains("take turns, for 4 rounds.")
    _ = send("bob", "quit\n")
    heard = send("ann", "look\n")
    expect heard.contains("Bob has left.\n") and not heard.contains("The ballad is finished.")
    expect send("cat", "join cat\n").contains("! A game is under way in that room.")

    _ = send("ann", "quit\n")
    expect send("cat", "join cat\n") == "Cat has joined Tavern. Here now: Cat.\n"
  })
}

test "however joins and invitations race, people get the seats first" with scenarios {
  with_server(() => {
    replies = simulate(only: [], () => {
      tasks.map_index(7, i => send("p{i}", "join p{i}\ninvite\ninvite\n"))
    })

    expect replies.count(reply => reply.contains("! That room is full.")) == 1
    seated = replies.find_where(reply => reply.contains("has joined")) else panic("nobody joined")
    heard = send("p{seated}", "start\n")
    expect heard.contains("The ballad begins.") and heard.count("(bard)") == 0
  })
}

// ## Playing

test "a seed settles which of its best lines a bard says" with scenarios {
  with_lark(1, 3m, _ => {
    expect larks_move().starts_with("Lark says line 1: The queen pursued the spade at will...\n")
    _ = send("ann", "pass\n")
    expect larks_move().starts_with("Lark says line 2: The queen then tumbled in the glade...\n")
  })
}

test "a bard answers and then says a line, but won't answer to its own loss" with scenarios {
  with_lark(5, 3m, deal => {
    expect deal.contains("Lark (bard) has joined Tavern. Here now: Ann and Lark (bard).\n")
    expect deal.contains("Ann and Lark (bard) take turns, for 5 rounds.")
    expect deal.contains("== Round 1 of 5: Ann's turn ==")
    expect deal.count("Your secret ending") == 1 and not deal.contains("the snail holds the coat")

    expect send("ann", "say the coat fell in the famous moat\n").ends_with("Lark's turn ==\n")
    answer = larks_move()
    expect answer.starts_with("""
      Lark answers line 1, and it comes true:
        The coat fell in the famous moat,               Ann
        The miller found the maid to gloat.             Lark
      The village
      """)
    expect not answer.contains("Your") and not answer.contains("Now say")
    said = larks_move().strip_prefix("Lark says line 2: ") else panic("Lark said no line")
    line = read_line(said.cut('\n').0)
    expect line.event == :grab(:snail, :coat) and line.phrases().has(:purloined)

    expect send("ann", "invite\ndismiss Lark\n")
      == "! Bards only come and go between games.\n".repeat(2)
    expect send("ann", "say the miller then pursued the snail\n").starts_with("Ann says line 3")
    expect larks_move().starts_with("Lark says line 4")
  })
}

test "a bard answers when that leaves it no worse off" with scenarios {
  with_lark(4, 3m, _ => {
    _ = send("ann", "say the maid went marching to the mill\n")
    rows = larks_move().lines().map(row => Text(row))
    expect rows[0] == "Lark answers line 1, and it comes true:"
    expect read_line(rows[2].trim_suffix("Lark")).event == :grab(:king, :quill)
  })
}

test "a bard with no legal answer says a line, which waits as anyone's does" with scenarios {
  with_lark(4, 3m, _ => {
    _ = send("ann", "say the king went marching to the mill\n")
    said = larks_move().strip_prefix("Lark says line 2: ") else panic("Lark said no line")
    expect village_if(said, 4).place_of(:maid) == :glade
  })
}

test "a bard never runs out of time or answers itself, and stays for the next game" with scenarios {
  with_lark(1, 1s, _ => {
    said = larks_move().strip_prefix("Lark says line 1: ") else panic("Lark said no line")
    expect village_if(said, 1).place_of(:queen) == :glade

    wait(1m)
    heard = receive("ann")
    expect heard.count("Ann is out of time.") == 5 and heard.count("is out of time.") == 5
    expect heard.contains("== The last word: Lark's turn ==\nLark passes.\n")
    expect heard.contains("The ballad has no couplets.")
    expect heard.contains("""
        Lark (bard)
          [ ] the queen is in the glade
          [ ] the snail is married to the king
        Ann
      """)
    again = send("ann", "start\n")
    expect again.contains("The ballad begins.") and again.contains("Lark (bard)")
  })
}

test "a bard keeps its pace amid other commands, whenever its turn begins" with scenarios {
  set_time_limit(120s)
  (lateness, turn_time) = (100ms * each(0..10), each(2s, 3m))
  chatter = each("", "look\nhint\npass\nstart\ninvite\n")
  with_lark(5, turn_time, _ => {
    wait(lateness)
    _ = send("ann", "say the coat fell in the famous moat\n")
    for move in ["Lark answers", "Lark says"] {
      since = checkpoint()
      while not send("ann", chatter, 100ms).contains(move) {
        expect checkpoint().at - since.at <= 3000
      }

      expect 1000 <= checkpoint().at - since.at <= 3000
    }
  })
}

test "no bard moves during a shutdown, so none can bring on a verdict" with scenarios {
  with_lark(1, 3m, _ => {
    for _ in 0..5 {
      _ = larks_move()
      _ = send("ann", "pass\n")
    }

    // Lark has the last word, and Ann's half-typed command holds the shutdown open.
    _ = send("ann", "lin", 10ms)
    (_, heard) = tasks.all(send_sigterm, () => send_and_hear_out("ann", ""))
    expect heard == "! The server is closing.\n"
  })
}
