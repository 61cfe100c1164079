// Handles one connection: it reads each line as a command, and sends replies and the room's news.
import net
import tasks
import server/listener
import ./advice
import ./command { Command, Name, help_text }
import ./state { Seat }
import ./view

const max_line_size = 256
const welcome = "Welcome to The Couplet Comes True. Type join NAME to sit down, or help.\n"

pub const options: listener.Options = listener.Options {
  idle_timeout: 10m,
  shutdown_timeout: 4s,
  files_per_connection: 0,
  memory_per_connection: 160 << 10,  // A full outbox, and another that's being sent.
  limits: tasks.Limits { cpu: :per_slice(10s), memory: 4 << 20 },
}

pub fn handle_connection(edit connection: listener.Connection) {
  connection.send(welcome)
  var seat: Seat? = none
  loop {
    if seat is some(taken) {
      news = taken.take_outbox()
      connection.send(news.text)
      if news.is_last { return }
    }

    connection.mark_idle()
    if edit seat is some(taken) { wait_for_input_or_news(edit connection, edit taken) }
    line = take_line(edit connection, seat) else continue
    match understand(edit connection, line) else continue {
      :join(..) if seat is not none => refuse(edit connection, "You've already joined.")
      :join(player, room) => seat = sit_down(edit connection, room, player)
      :play(request) if seat is some(taken) => taken.request(request)
      :play(_) => refuse(edit connection, "Sit down first. Type: join NAME")
      :scan(scanned) => connection.send("That scans.\n{advice.scansion(scanned.cards)}\n")
      :words => connection.send("{view.of_face_up_cards()}\n")
      :help => connection.send("{help_text}\n")
      :blank => {}
      :quit => return connection.send("Farewell.\n")
    }
  }
}

// Returns none if the room refuses them.
fn sit_down(edit connection: listener.Connection, room: Name, player: Name) -> Seat? {
  seat = state.join(room, player) catch e {
    refuse(edit connection, e.reason)
    return none
  }

  // The listener would count part of a line, and silence during a game, so from now on it's timed
  // by `wait_for_input_or_news`.
  connection.idle_timeout = forever
  seat
}

// Players are people, who mistype, so a bad line gets advice and doesn't end the connection.
fn understand(edit connection: listener.Connection, line: [u8]) -> Command? {
  command.parse(line) catch e {
    refuse(edit connection, e.advice)
    none
  }
}

fn refuse(edit connection: listener.Connection, reason: Str) { connection.send("! {reason}\n") }

// The listener calls this whenever a connection ends, unless handle_connection returned normally.
pub fn send_goodbye(socket: net.Conn, reason: listener.EndReason) {
  match reason {
    :full => _ = Net.write(socket, "! The server is full. Try again later.\n")
    :draining => _ = Net.write(socket, "! The server is closing.\n")
    :idle => _ = Net.write(socket, "! You've been quiet too long. Farewell.\n")
    :too_long | :stopped(_) | :closed | :aborted => {}
  }
}

// ## Reading

fn has_whole_line(connection: listener.Connection) -> Bool { connection.buffered().has('\n') }

// This is where a player with a seat waits. It returns for any input or news, so that an unfinished
// line holds nothing up, and fails if the player has been silent for too long.
fn wait_for_input_or_news(edit connection: listener.Connection, edit seat: Seat) {
  if has_whole_line(connection) { return seat.restart_silence() }

  _ = connection.wait_for_more_input_or(seat.news(), seat.time_left(), () => seat.has_output())
  if has_whole_line(connection) { return seat.restart_silence() }

  // A game may have started during the wait. None can between here and the seat being given up.
  if seat.time_left() <= 0s { fail listener.EndReason.idle }
}

// Returns the next line, or none if it's unfinished, or too long and so refused. It only waits for
// a client that has no seat, and so no news.
fn take_line(edit connection: listener.Connection, seat: Seat?) -> List<u8>? {
  {
    taken = seat else return connection.read_line(max_line_size)
    if has_whole_line(connection) {
      // In a burst, this lets the others be sent each line's news, where `read_line` wouldn't.
      return connection.read_line_or(max_line_size, taken.news(), () => taken.has_output())
    }

    // Of an unfinished line that's too long, keep just enough that it still is, even after a CR.
    excess = connection.buffered_size() - (max_line_size + 2)
    if excess > 0 { connection.skip(excess) }
  } catch :too_long {
    connection.skip_line()
    refuse(edit connection, "That's too long. The limit is {max_line_size} bytes.")
  }

  none
}
