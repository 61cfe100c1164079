// Handles one connection: it reads each line as a command, and sends replies and the room's news.
import net
import tasks
import server/listener
import ./advice
import ./command { Command, help_text }
import ./state { Seat }
import ./view

const max_line_size = 256
const welcome = "Welcome to The Couplet Comes True. Type join NAME to sit down, or help.\n"

pub const options: listener.Options = listener.Options {
  idle_timeout: 10m,
  shutdown_timeout: 4s,
  files_per_connection: 0,
  memory_per_connection: 160 << 10,  // A full outbox, and another that's being sent.
  limits: tasks.Limits { cpu: :per_slice(10s), memory: 4 << 20 },
}

pub fn handle_connection(edit connection: listener.Connection) {
  connection.send(welcome)
  if wait_for_join(edit connection) is some(seat) { play(edit connection, seat) }
}

// Returns none if the player quits first.
fn wait_for_join(edit connection: listener.Connection) -> Seat? {
  loop {
    connection.mark_idle()
    line = connection.read_line(max_line_size) catch :too_long {
      skip_long_line(edit connection)
      continue
    }

    match understand(edit connection, line) else continue {
      :join(player, room) => {
        return state.join(room, player) catch e {
          refuse(edit connection, e.reason)
          continue
        }
      }
      :play(_) => refuse(edit connection, "Sit down first. Type: join NAME")
      :scan(scanned) => connection.send("That scans.\n{advice.scansion(scanned.cards)}\n")
      :words => connection.send("{view.of_face_up_cards()}\n")
      :help => connection.send("{help_text}\n")
      :blank => {}
      :quit => {
        connection.send("Farewell.\n")
        return none
      }
    }
  }
}

fn play(edit connection: listener.Connection, seat: Seat) {
  // The listener would count part of a line, and silence during a game, so it's timed here instead.
  connection.idle_timeout = forever
  var last_line = Clock.monotonic()
  loop {
    outbox = seat.take_outbox()
    connection.send(outbox.text)
    if outbox.is_last { return }

    connection.mark_idle()
    if not wait_for_line(edit connection, seat, last_line) { continue }
    last_line = Clock.monotonic()

    // This doesn't wait, but in a burst it lets the others be sent each line's news.
    line = connection.read_line_or(
      max_line_size,
      seat.news(),
      () => seat.has_output(),
    ) catch :too_long {
      skip_long_line(edit connection)
      continue
    }

    match understand(edit connection, line else continue) else continue {
      :join(..) => refuse(edit connection, "You've already joined.")
      :play(request) => seat.request(request)
      :scan(scanned) => connection.send("That scans.\n{advice.scansion(scanned.cards)}\n")
      :words => connection.send("{view.of_face_up_cards()}\n")
      :help => connection.send("{help_text}\n")
      :blank => {}
      :quit => return connection.send("Farewell.\n")
    }
  }
}

// Returns whether a whole line has arrived, or fails if the player has been silent for too long. It
// returns whenever there's news or more input, so that an unfinished line holds nothing up.
fn wait_for_line(
  edit connection: listener.Connection,
  seat: Seat,
  last_line: MonotonicTime,
) -> Bool {
  if connection.buffered().has('\n') { return true }

  // Of a line that's too long, keep just enough that it still is, even if it ends in a CR.
  excess = connection.buffered_size() - (max_line_size + 2)
  if excess > 0 { connection.skip(excess) }

  time_left = seat.time_left(last_line)
  _ = connection.wait_for_more_input_or(seat.news(), time_left, () => seat.has_output())
  if connection.buffered().has('\n') { return true }

  // A game may have started during the wait. None can between here and the seat being given up.
  if seat.time_left(last_line) <= 0s { fail listener.EndReason.idle }
  false
}

// Players are people, who mistype, so a bad line gets advice and doesn't end the connection.
fn understand(edit connection: listener.Connection, line: [u8]) -> Command? {
  command.parse(line) catch e {
    refuse(edit connection, e.advice)
    none
  }
}

fn skip_long_line(edit connection: listener.Connection) {
  connection.skip_line()
  refuse(edit connection, "That's too long. The limit is {max_line_size} bytes.")
}

fn refuse(edit connection: listener.Connection, reason: Str) { connection.send("! {reason}\n") }

// The listener calls this whenever a connection ends, unless handle_connection returned normally.
pub fn send_goodbye(socket: net.Conn, reason: listener.EndReason) {
  match reason {
    :full => _ = Net.write(socket, "! The server is full. Try again later.\n")
    :draining => _ = Net.write(socket, "! The server is closing.\n")
    :idle => _ = Net.write(socket, "! You've been quiet too long. Farewell.\n")
    :too_long | :stopped(_) | :closed | :aborted => {}
  }
}
