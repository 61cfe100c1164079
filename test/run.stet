// Checks the built server over real sockets: many full rooms play whole games at once, beside a
// client that sends a huge line. Then a player renames over and over, and then many people play
// with bards. The program's path is in PROGRAM, and a free port is in PORT.
import exec
import net
import settings
import tasks
import unix

const rooms = 50
const room_size = 6
const bard_rooms = 200
const bard_moves = 10  // in each room, which is enough for every bard to have a turn

unique type Client { socket: net.Conn, unread: Text = "" }

fn Client.send(self, line: Str) { @socket.add("{line}\n".bytes) }

fn Client.next_line(edit self) -> Text {
  while not @unread.has('\n') {
    @unread.add((@socket.next() else panic("the server hung up")).utf8_lossy())
  }

  (line, rest) = @unread.cut('\n')
  found = Text(line)
  @unread = Text(rest else "")
  found
}

// Plays whatever `hint` suggests, and returns the finished ballad with its verdict.
fn play(port: net.Port, player: Int) -> Text {
  var client = Client { socket: net.connect("127.0.0.1", port) }

  // Every room has the same names, so that only the deal sets their ballads apart.
  name = "P{(player % room_size).zero_pad(15)}"
  client.send("join {name} room{player / room_size}")
  loop {
    line = client.next_line()
    if line.starts_with("!") { panic("{name} was refused: {line}") }
    if line.starts_with("{name} has joined") and line.count(" P0") == room_size {
      client.send("start")
    }

    if line.starts_with("Your turn.") or line.starts_with("Now say") { client.send("hint") }
    if line.strip_prefix("You could: ") is some(move) { client.send(move) }
    if line == "The ballad is finished." { break }
  }

  var finish = ""
  while not finish.ends_with("Type start to play again.\n") { finish.add("{client.next_line()}\n") }
  finish
}

fn send_huge_line(port: net.Port) {
  var client = Client { socket: net.connect("127.0.0.1", port) }
  client.send("the ".repeat(5 << 20))
  client.send("scan the miller's goat fell in the moat")
  _welcome = client.next_line()
  if not client.next_line().starts_with("! That's too long.") { panic("a huge line got through") }
  if client.next_line() != "That scans." { panic("the line after a huge one was lost") }
}

fn play_all(port: net.Port) {
  finishes = tasks.map_index(rooms * room_size, player => play(port, player))
  for heard in finishes.chunks(room_size) {
    if not heard[0].contains("~ The Ballad of the ") { panic("a room sang nothing") }
    if heard.any(finish => finish != heard[0]) { panic("a room heard two different ballads") }
  }

  if Set.of(finishes).size != rooms { panic("two rooms sang the same ballad") }
}

// A burst of renames during a game mustn't cost the seat of a player who keeps reading.
fn rename_in_a_burst(port: net.Port) {
  var ann = Client { socket: net.connect("127.0.0.1", port) }
  bob = Client { socket: net.connect("127.0.0.1", port) }
  ann.send("join Ann burst")
  while not ann.next_line().starts_with("Ann has joined") {}
  bob.send("join Bob burst\nstart")

  // The announcements come to three times what an outbox holds. Many more would overflow the
  // sockets' buffers too, if this script were held up.
  burst = "rename A\nrename Abcdefghijklmnop\n".repeat(3000) + "rename Rob\nquit"
  last = "Abcdefghijklmnop is now called Rob."
  _ = tasks.all(
    () => {
      while ann.next_line() != last {}
    },
    () => bob.send(burst),
    () => {
      while bob.socket.next() is not none {}
    },
  )
}

// Plays what `hint` suggests against five bards, and times their moves. It also times a `look`
// after each of them, which is when the other rooms' bards are busiest.
fn play_with_bards(port: net.Port, room: Int) {
  var client = Client { socket: net.connect("127.0.0.1", port) }
  client.send("join Ann bards{room}\n{"invite\n".repeat(5)}start")
  var last_move = Clock.monotonic(), asked = last_move, looks = 0
  while looks < bard_moves {
    line = client.next_line()
    now = Clock.monotonic()
    if line.starts_with("!") { panic("Ann was refused: {line}") }
    if line.starts_with("Your turn.") or line.starts_with("Now say") { client.send("hint") }
    if line.strip_prefix("You could: ") is some(move) { client.send(move) }
    if line.starts_with("The ballad begins.") { last_move = now }
    if line.words().list() is [mover, "says" | "answers" | "passes.", ..] {
      pause = now - last_move
      last_move = now
      if mover == "Ann" { continue }
      if not (1s <= pause <= 3s) { panic("{mover} moved after {pause}") }

      // The game shows the village too, so the scan marks the end of the reply.
      client.send("look\nscan the miller's goat fell in the moat")
      asked = now
    }

    if line == "That scans." {
      if now - asked > 250ms { panic("a look took {now - asked}") }
      looks += 1
    }
  }
}

fn main() {
  program = Env.get("PROGRAM") else panic("PROGRAM isn't set")
  port = settings.port("PORT") else panic("PORT isn't set")
  command = exec.any_program(program, ["--listen", "127.0.0.1:{port}"])
  :started(server) = exec.start(command, exec.Start { output: :pipe, error: :inherit })
    else panic("the server didn't start")
  if Exec.stream(server, :output)?.next() is none { panic("the server didn't start") }

  _ = tasks.all(() => play_all(port), () => send_huge_line(port))
  rename_in_a_burst(port)
  tasks.each_index(bard_rooms, room => play_with_bards(port, room))

  // On Windows, :term is a kill.
  stopped = exec.stop(server, :term, 10s)
  if stopped is not :exited(0) and Process.system() is not :windows {
    panic("the server didn't stop cleanly")
  }
}
