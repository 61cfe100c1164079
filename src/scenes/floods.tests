// The limit on a room's pace. Work takes no time here, so a player who reads straight after a flood
// is reading promptly. test/run.stet sends longer ones, to a player who reads 100 KB a second.
import tasks
import server/scenarios { close, wait }
import ../main { receive, send, start_game, welcome, with_server }

const too_fast = "! Too much is happening in that room at once. Try again in a moment.\n"

// Sends these once Bob has used up the Tavern's allowance, and before any of it has come back.
fn amid_a_flood(commands: [(Str, Str)]) -> List<Text> {
  tasks.map_index(commands.size + 1, at => {
    if at == commands.size { return send("bob", "rename Rob\nrename Bob\n".repeat(50)) }
    wait(50ms)
    send(commands[at].0, commands[at].1)
  })
}

// ## What a flood can't do

test "a player can't win by renaming until their rival is disconnected" with scenarios {
  with_server(() => {
    start_game()
    _ = send("bob", "say the queen then tumbled in the glade\n")
    _ = send("ann", "answer 1 the queen then stole the muddy spade\n")
    _ = send("ann", "say the king fell in the haunted spring\n")
    _ = send("bob", "answer 2 one day the snail espoused the king\npass\n")

    heard = send("bob", "rename Abcdefghijklmnop\nrename Bbcdefghijklmnop\n".repeat(2500))
    expect heard.count("\n") == 5000
    expect receive("ann").count("! ") == 0
    expect send("ann", "pass\n").starts_with("Ann passes.\n\n== Round 3 of 5: ")
  })
}

test "a stranger can't throw a player out by inviting and dismissing a bard" with scenarios {
  with_server(() => {
    _ = send("ann", "join ann\n")
    _ = send("eve", "join eve\n" + "invite\ndismiss Lark\n".repeat(2500))
    close("eve")
    expect receive("ann").ends_with("Eve has left.\n")
    expect send("ann", "look\n").starts_with("! No game has begun.")
  })
}

test "strangers can't throw a player out by coming and going" with scenarios {
  set_time_limit(120s)
  (command, visits) = each(("start\n", 100), ("", 1500))
  with_server(() => {
    _ = send("cat", "join cat\n")
    _ = tasks.map_index(visits, max_tasks: 100, visit => {
      wait(1ms * (visit % 100))
      _ = send("visitor{visit}", "join v{visit.zero_pad(15)}\n{command}quit\n")
      close("visitor{visit}")
    })

    expect receive("cat").count("! ") == 0
    expect send("cat", "look\n").starts_with("! No game has begun.")
  })
}

// ## What the limit refuses

test "a room can be set up all at once" with scenarios {
  with_server(() => {
    dismissals = ["Lark", "Wren", "Finch", "Robin", "Thrush"].map(name => "dismiss {name}\n")
    setup = "invite\n".repeat(5) + dismissals.join("") + "rename A\nrename B\nrename Ann\n"
    replies = tasks.map_index(6, i => {
      if i == 0 { return send("ann", "join Ann\n" + setup) }
      wait(50ms)
      send("p{i}", "join p{i}\nrename q{i}\n")
    })

    expect replies.all(reply => not reply.contains("!")) and replies[0].count("is now called") == 8
    expect send("ann", "start\n").contains("The ballad begins.")
  })
}

test "a command that comes too fast is refused, and nobody else hears of it" with scenarios {
  with_server(() => {
    _ = send("ann", "join ann\ninvite\n")
    _ = send("bob", "join bob\n")
    replies = amid_a_flood([
      ("ann", "rename Anna\ninvite\ndismiss Lark\nstart\n"),
      ("cy", "join cy\n"),
      ("dee", "join dee loft\ninvite\n"),
    ])

    expect replies[0].ends_with(too_fast.repeat(4)) and replies[0].count("!") == 4
    expect replies[1] == welcome + too_fast
    expect replies[2].ends_with("Here now: Dee and Lark (bard).\n")
    expect replies[3].replace(too_fast, "").lines().all(row => row.contains("ob is now called"))
    expect send("cy", "join cy\n").contains("Here now: Ann, Lark (bard), ")
  })
}

test "a join is refused for a game under way, then for its pace, and only then for its name"
    with scenarios {
  with_server(() => {
    _ = send("ann", "join Ann\n")
    _ = send("bob", "join Bob\n")
    _ = receive("third")
    expect amid_a_flood([("third", "join Ann\n")])[0] == too_fast

    wait(1s)
    expect send("ann", "start\n").contains("The ballad begins.")
    expect amid_a_flood([("third", "join Ann\n")])[0]
      == "! A game is under way in that room. Try another: join NAME ROOM\n"
  })
}

test "a flood doesn't hold up another player's move, hint, look or quit" with scenarios {
  with_server(() => {
    start_game()
    _ = send("bob", "say the queen then tumbled in the glade\n")
    moves = "answer 1 the queen then stole the muddy spade\nsay the king fell in the haunted spring"
    replies = amid_a_flood([("ann", "hint\nlook\n{moves}\nrename Anna\nquit\n")])
    for part in ["You could: ", "\nThe village", "Ann answers line 1", "Ann says line 2"] {
      expect replies[0].contains(part)
    }

    expect replies[0].count("! ") == 1 and replies[0].ends_with(too_fast + "Farewell.\n")
  })
}
