// Tests of how the server starts, and the helpers for those in scenes/. All of them run the real
// main on a simulated network and clock, so a wait takes no time and a race can be repeated.
import server/scenarios { run_command, write_bytes, write_bytes_until }

pub const welcome = "Welcome to The Couplet Comes True. Type join NAME to sit down, or help.\n"

// With no turn time, the server uses its default.
pub fn with_server(seed: Int = 1, turn_time: Duration? = none, scenario: fn()) {
  var settings: List<Text> = ["--listen", "127.0.0.1:8090", "--seed", "{seed}"]
  if turn_time is some(time) { settings.append(["--turn-time", "{time}"]) }
  scenarios.run(main, settings: settings, scenario)
}

// Sends text on the named connection, which stays open, and returns what arrives in the time given.
pub fn send(connection: Str, text: Str, patience: Duration = 1s) -> Text {
  write_bytes(connection, text, patience).bytes().utf8_lossy()
}

pub fn receive(connection: Str, patience: Duration = 1s) -> Text { send(connection, "", patience) }

// Returns all that arrives until the server closes the connection.
pub fn send_and_hear_out(connection: Str, text: Str) -> Text {
  write_bytes_until(connection, text, 5s, reply => reply.is_closed()).bytes().utf8_lossy()
}

// Starts a game, and reads all that's been sent. With seed 1, Bob opens.
pub fn start_game() {
  _ = send("ann", "join ann\n")
  _ = send("bob", "join bob\nstart\n")
  expect receive("ann").contains("== Round 1 of 5: Bob's turn ==")
}

// ## Starting the server

test "a turn time of under a second is a bad option" with scenarios {
  scenarios.run(main, autostart: false, () => {
    outcome = run_command("--listen 127.0.0.1:8090 --turn-time 500ms")
    expect outcome.exit_code == 2
    expect outcome.stderr.contains("error: --turn-time must be at least 1s")
  })
}

test "the server fails if its port is in use" with scenarios {
  with_server(() => { expect run_command("--listen 127.0.0.1:8090").exit_code == 1 })
}
