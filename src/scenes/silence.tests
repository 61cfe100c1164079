// When a client that sends nothing is let go.
import server/scenarios { checkpoint, wait, write_bytes }
import ../main { receive, send, start_game, with_server }

const too_quiet = "! You've been quiet too long. Farewell.\n"

// Lets time pass until this long after the checkpoint.
fn wait_until(since: scenarios.Checkpoint, elapsed: Duration) {
  wait(elapsed - Duration.from_ms(checkpoint().at - since.at))
}

fn expect_still_here(connection: Str) {
  reply = write_bytes(connection, "", 10ms)
  expect not reply.is_closed() and not reply.bytes().contains(too_quiet)
}

fn expect_let_go(connection: Str) {
  reply = write_bytes(connection, "", 1s)
  expect reply.bytes().ends_with(too_quiet) and reply.is_closed()
}

test "a client that never joins is let go" with scenarios {
  with_server(() => {
    _ = receive("ann")
    wait(11m)
    expect receive("ann") == "! You've been quiet too long. Farewell.\n"
  })
}

test "a person who is silent for 30 minutes between games gives up their seat" with scenarios {
  with_server(() => {
    start = checkpoint()
    _ = send("ann", "join ann\n")
    _ = send("bob", "join bob\n")
    wait_until(start, 20m)
    _ = send("bob", "\n")
    wait_until(start, 29m)
    expect_still_here("ann")
    wait_until(start, 31m)
    expect_let_go("ann")
    expect receive("bob") == "Ann has left.\n"
    wait_until(start, 49m)
    expect_still_here("bob")
    wait_until(start, 51m)
    expect_let_go("bob")
    expect send("cy", "join cy\n").ends_with("Here now: Cy.\n")
  })
}

test "silence doesn't count during a game, and starts again when it ends" with scenarios {
  with_server(turn_time: 1h, () => {
    start_game()
    wait(45m)
    for name in ["ann", "bob"] { expect_still_here(name) }
    end = checkpoint()
    _ = send("bob", "quit\n")
    expect receive("ann").ends_with("Type start to play again.\n")
    wait_until(end, 29m)
    expect_still_here("ann")
    wait_until(end, 31m)
    expect_let_go("ann")
  })
}

// What a client sends, and whether Ann's silence is then counted afresh.
const stirs: List<(Text, Text, Bool)> = [
  ("ann", "", false),
  ("ann", "\n", true),
  ("ann", "help\n", true),
  ("ann", "dance\n", true),
  ("ann", "look\n", true),
  ("ann", "invite\n", true),
  ("ann", "loo", false),
  ("ann", "\nloo", true),
  ("ann", "a".repeat(300), false),
  ("ann", "a".repeat(300) + "\n", true),
  ("bob", "join bob\nrename rob\n", false),
  ("bob", "join bob\nstart\nquit\n", true),
  ("bob", "join bob loft\ninvite\nstart\n", false),
]

test "whatever came last, a seat is kept for 30 minutes after a whole line or a game, and no more"
    with scenarios {
  set_time_limit(120s)
  (client, text, counts) = each(stirs)
  with_server(() => {
    start = checkpoint()
    _ = send("ann", "join ann\n")
    wait_until(start, 20m)
    _ = send(client, text)
    due = if counts { 50m } else { 30m }
    wait_until(start, due - 2s)
    expect_still_here("ann")
    wait_until(start, due + 2s)
    expect_let_go("ann")
  })
}

test "a game that starts as a silent person's time runs out either keeps them or is without them"
    with scenarios {
  set_time_limit(120s)
  lateness = 1ms * each(-4..=4)
  with_server(() => {
    start = checkpoint()
    _ = send("ann", "join ann\n")
    _ = send("bob", "join bob\ninvite\n")
    wait_until(start, 30m + lateness)
    is_dealt_in = not send("bob", "start\n").starts_with("Ann has left.\n")
    if is_dealt_in { expect_still_here("ann") } else { expect_let_go("ann") }
    if lateness.ms().abs() == 4 { expect is_dealt_in == (lateness < 0s) }
  })
}
