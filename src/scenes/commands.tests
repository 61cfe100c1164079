// How the server reads what a player types.
import server/scenarios { write_bytes }
import ../main { receive, send, start_game, with_server }

test "a bad line gets advice, before and after joining" with scenarios {
  with_server(() => {
    _ = receive("ann")
    for _ in 0..2 {
      expect send("ann", "dance\n\n") == "! That isn't a command. Type help for the list.\n"
      expect send("ann", "a".repeat(5000) + "\n") == "! That's too long. The limit is 256 bytes.\n"
      expect send("ann", "help\n").contains("join NAME [ROOM]")
      _ = send("ann", "join ann\n")
    }

    expect send("ann", "join bob\n") == "! You've already joined.\n"
  })
}

test "before joining, a misused command is explained, and quit ends the connection" with scenarios {
  with_server(() => {
    _ = receive("ann")
    expect send("ann", "\n") == ""
    expect send("ann", "join\njoin a b c\n") == "! Type: join NAME, or join NAME ROOM\n".repeat(2)
    expect send("ann", "answer one\n") == "! Type: answer NUMBER LINE\n"
    reply = write_bytes("ann", "quit\n", 1s)
    expect reply.bytes() == "Farewell.\n" and reply.is_closed()
  })
}

test "scan, words and help need no seat, but questions about a game need a game" with scenarios {
  commands = ["scan the miller's goat fell in the moat\n", "words\n", "help\n"]
  with_server(() => {
    _ = receive("ann")
    before = commands.map(command => send("ann", command))
    expect before.all(reply => reply != "" and not reply.starts_with("!"))
    _ = send("ann", "join Ann\n")
    expect commands.map(command => send("ann", command)) == before
    expect send("ann", "hint\nhand\nlines\nballad\npass\n")
      == "! No game has begun. Type start when everyone is here.\n".repeat(5)
  })
}

test "scan shows where a line goes wrong" with scenarios {
  with_server(() => {
    _ = receive("ann")
    expect send("ann", "scan The miller's goat fell in the moat.\n") == """
      That scans.
                the  miller's  goat  fell in  the  moat
          cards x    /x        /     ??       x    /
          meter x    /x        /     x/       x    /

      """
    expect send("ann", "scan the goat fell in the moat\n") == """
      ! That has 6 syllables, and a line needs 8.
                the  goat  fell in  the  moat
          cards x    /     ??       x    /
          meter x    /     x/       x    /     x/

      """
    expect send("ann", "scan the goat stole the golden tureen\n")
      .starts_with("! That stumbles at syllable 3, which has to be weak.\n")
    expect send("ann", "scan the goat the moat\n").starts_with("! That isn't a sentence.")
    expect send("ann", "scan the moat ran to the goat\n")
      == "! That makes no sense. With \"ran to\", someone goes to a place.\n"
    expect send("ann", "scan the stoat\n").starts_with("! No card fits at \"stoat\".")
    expect send("ann", "scan the \u{1b}[2J\n").starts_with("! No card fits at that.")
  })
}

test "any apostrophe will do, and emoji and zero-width spaces are ignored" with scenarios {
  line = "the miller's goat fell in the moat"
  with_server(() => {
    _ = receive("ann")
    for mark in "\u{2018}\u{2019}\u{201b}`\u{b4}\u{2bc}\u{2032}\u{ff07}".chars {
      expect send("ann", "scan {line.replace("'", "{mark}")}\n").starts_with("That scans.\n")
    }

    for typed in [
      "\u{200b}scan {line}",
      "scan \u{200b}{line}",
      "scan {line}\u{2764}\u{fe0f}",
      "scan {line} \u{2764}\u{fe0f}",
      "scan {line} \u{1f468}\u{200d}\u{1f469}\u{200d}\u{1f467}",
    ] {
      expect send("ann", "{typed}\n").starts_with("That scans.\n")
    }

    start_game()
    expect send("bob", "say the queen then tumbled in the glade ❤️\n")
      .starts_with("Bob says line 1: The queen then tumbled in the glade...\n")
  })
}

test "other letters and digits aren't ignored, and nothing is in a name" with scenarios {
  with_server(() => {
    _ = receive("ann")
    expect send("ann", "scan the miller's göat fell in the moat\n")
      .starts_with("! No card fits at \"göat\".")
    expect send("ann", "scan the miller's goat fell in the moat 7\n")
      .starts_with("! No card fits at \"7\".")
    for command in ["join", "join Ann", "rename", "dismiss"] {
      for name in ["Ann❤️", "Ann\u{200b}", "Ann\u{2bc}"] {
        expect send("ann", "{command} {name}\n")
          == "! A name is 1 to 16 letters (a to z) or digits.\n"
      }
    }
  })
}
