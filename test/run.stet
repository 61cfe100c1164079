// Checks the built server over real sockets: many full rooms play whole games at once, beside a
// client that sends a huge line. Then many people play with bards, and last, slow readers sit
// through floods. The program's path is in PROGRAM, and a free port is in PORT.
import exec
import net
import settings
import tasks
import unix

const rooms = 50
const room_size = 6
const bard_rooms = 200
const bard_moves = 10  // in each room, which is enough for every bard to have a turn
const flood_time = 5s
const slowly = 10us  // for each byte, which is 100 KB a second

unique type Client { socket: net.Conn, unread: Text = "" }

fn Client.send(self, line: Str) { @socket.add("{line}\n".bytes) }

fn Client.next_line(edit self) -> Text {
  while not @unread.has('\n') {
    @unread.add((@socket.next() else panic("the server hung up")).utf8_lossy())
  }

  (line, rest) = @unread.cut('\n')
  found = Text(line)
  @unread = Text(rest else "")
  found
}

fn Client.read_until(edit self, start: Str) {
  while not @next_line().starts_with(start) {}
}

// Plays whatever `hint` suggests, and returns the finished ballad with its verdict.
fn play(port: net.Port, player: Int) -> Text {
  var client = Client { socket: net.connect("127.0.0.1", port) }

  // Every room has the same names, so that only the deal sets their ballads apart.
  name = "P{(player % room_size).zero_pad(15)}"
  client.send("join {name} room{player / room_size}")
  loop {
    line = client.next_line()
    if line.starts_with("!") { panic("{name} was refused: {line}") }
    if line.starts_with("{name} has joined") and line.count(" P0") == room_size {
      client.send("start")
    }

    if line.starts_with("Your turn.") or line.starts_with("Now say") { client.send("hint") }
    if line.strip_prefix("You could: ") is some(move) { client.send(move) }
    if line == "The ballad is finished." { break }
  }

  var finish = ""
  while not finish.ends_with("Type start to play again.\n") { finish.add("{client.next_line()}\n") }
  finish
}

fn send_huge_line(port: net.Port) {
  var client = Client { socket: net.connect("127.0.0.1", port) }
  client.send("the ".repeat(5 << 20))
  client.send("scan the miller's goat fell in the moat")
  _welcome = client.next_line()
  if not client.next_line().starts_with("! That's too long.") { panic("a huge line got through") }
  if client.next_line() != "That scans." { panic("the line after a huge one was lost") }
}

fn play_all(port: net.Port) {
  finishes = tasks.map_index(rooms * room_size, player => play(port, player))
  for heard in finishes.chunks(room_size) {
    if not heard[0].contains("~ The Ballad of the ") { panic("a room sang nothing") }
    if heard.any(finish => finish != heard[0]) { panic("a room heard two different ballads") }
  }

  if Set.of(finishes).size != rooms { panic("two rooms sang the same ballad") }
}

// Plays what `hint` suggests against five bards, and times their moves. It also times a `look`
// after each of them, which is when the other rooms' bards are busiest.
fn play_with_bards(port: net.Port, room: Int) {
  var client = Client { socket: net.connect("127.0.0.1", port) }
  client.send("join Ann bards{room}\n{"invite\n".repeat(5)}start")
  var last_move = Clock.monotonic(), asked = last_move, looks = 0
  while looks < bard_moves {
    line = client.next_line()
    now = Clock.monotonic()
    if line.starts_with("!") { panic("Ann was refused: {line}") }
    if line.starts_with("Your turn.") or line.starts_with("Now say") { client.send("hint") }
    if line.strip_prefix("You could: ") is some(move) { client.send(move) }
    if line.starts_with("The ballad begins.") { last_move = now }
    if line.words().list() is [mover, "says" | "answers" | "passes.", ..] {
      pause = now - last_move
      last_move = now
      if mover == "Ann" { continue }
      if not (1s <= pause <= 3s) { panic("{mover} moved after {pause}") }

      // The game shows the village too, so the scan marks the end of the reply.
      client.send("look\nscan the miller's goat fell in the moat")
      asked = now
    }

    if line == "That scans." {
      if now - asked > 250ms { panic("a look took {now - asked}") }
      looks += 1
    }
  }
}

fn seated(port: net.Port, name: Str, room: Str) -> Client {
  var client = Client { socket: net.connect("127.0.0.1", port) }
  client.send("join {name} {room}")
  client.read_until("{name} has joined")
  client
}

fn Client.expect_prompt_reply(edit self, command: Str, reply: Str) {
  asked = Clock.monotonic()
  @send(command)
  @read_until(reply)
  if Clock.monotonic() - asked > 1s { panic("{command} took over a second") }
}

// Reads for as long as a flood lasts, and throws it all away.
fn Client.sit_through_flood(self, time_per_byte: Duration) {
  _ = tasks.within(flood_time, () => {
    while (@socket.next() catch _ { return }) is some(bytes) {
      _ = tasks.sleep(time_per_byte * bytes.size)
    }
  })
}

// With seed 1, these moves make Bob's ending true, so he'd win if Ann were disconnected.
fn flood_with_renames(port: net.Port) {
  var ann = seated(port, "Ann", "renames"), bob = seated(port, "Bob", "renames")
  bob.send("start\nsay the queen then tumbled in the glade")
  ann.read_until("Bob says line 1")
  ann.send("answer 1 the queen then stole the muddy spade\nsay the king fell in the haunted spring")
  bob.read_until("Ann says line 2")
  bob.send("answer 2 one day the snail espoused the king\npass")
  ann.read_until("Bob passes.")

  _ = tasks.all(
    () => ann.sit_through_flood(slowly),
    () => bob.send("rename Abcdefghijklmnop\nrename Bbcdefghijklmnop\n".repeat(50_000)),
    () => bob.sit_through_flood(0s),
  )
  ann.expect_prompt_reply("pass", "Ann passes.")
}

fn flood_with_bards(port: net.Port) {
  var ann = seated(port, "Ann", "bards"), eve = seated(port, "Eve", "bards")
  ends = Clock.monotonic() + flood_time
  _ = tasks.all(
    () => {
      while Clock.monotonic() < ends {
        eve.send("invite\ndismiss Lark\n".repeat(500) + "look")
        eve.read_until("! No game has begun.")
      }
    },
    () => ann.sit_through_flood(slowly),
  )

  ann.expect_prompt_reply("look", "! No game has begun.")
}

fn flood_with_visits(port: net.Port) {
  var cat = seated(port, "Cat", "visits")
  ends = Clock.monotonic() + flood_time
  _ = tasks.all(
    () => cat.sit_through_flood(slowly),
    () => tasks.each_index(3, visitor => {
      while Clock.monotonic() < ends {
        client = Client { socket: net.connect("127.0.0.1", port) }
        client.send("join V{visitor} visits\nstart\nquit")
        while client.socket.next() is not none {}
      }
    }),
  )

  cat.expect_prompt_reply("look", "! No game has begun.")
}

fn sit_down_amid_floods(port: net.Port) {
  _ = tasks.sleep(flood_time / 2)
  var dee = Client { socket: net.connect("127.0.0.1", port) }
  dee.expect_prompt_reply("join Dee calm", "Dee has joined")
  dee.expect_prompt_reply("invite", "Lark (bard) has joined")
}

fn with_server<E>(port: net.Port, options: [Text], check: fn() fails E) {
  program = Env.get("PROGRAM") else panic("PROGRAM isn't set")
  command = exec.any_program(program, ["--listen", "127.0.0.1:{port}"] + options)
  :started(server) = exec.start(command, exec.Start { output: :pipe, error: :inherit })
    else panic("the server didn't start")
  if Exec.stream(server, :output)?.next() is none { panic("the server didn't start") }

  check()

  // On Windows, :term is a kill.
  stopped = exec.stop(server, :term, 10s)
  if stopped is not :exited(0) and Process.system() is not :windows {
    panic("the server didn't stop cleanly")
  }
}

fn main() {
  port = settings.port("PORT") else panic("PORT isn't set")
  with_server(port, [], () => {
    _ = tasks.all(() => play_all(port), () => send_huge_line(port))
    tasks.each_index(bard_rooms, room => play_with_bards(port, room))
  })

  with_server(port, ["--seed", "1"], () => {
    flood_with_renames(port)
    _ = tasks.all(
      () => flood_with_bards(port),
      () => flood_with_visits(port),
      () => sit_down_amid_floods(port),
    )
  })
}
