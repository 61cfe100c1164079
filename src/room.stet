// A room of players, and what each of them has yet to be sent. Nothing here waits or uses a port.
import ./command { Name }
import ./prose { listed }

const max_players = 6
const max_outbox_size = 64 << 10  // A player who falls further behind than this is disconnected.

// If `is_last` is set, the player's connection ends after this text.
pub data Outbox { text: Text = "", is_last: Bool = false }

data Member { name: Name, outbox: Outbox = Outbox {} }

pub type Room { name: Name, members: List<Member> = [] }

// Why somebody can't join.
pub data Barred { reason: Text }

pub fn Room.new(name: Name) -> Room { Room { name } }

pub fn Room.is_empty(self) -> Bool { @members.is_empty() }

// ## Coming and going

pub fn Room.join(edit self, name: Name) {
  if @members.any(member => member.name == name) {
    fail Barred { reason: "Somebody in that room is already called {name}." }
  }

  if @members.size >= max_players {
    fail Barred { reason: "That room is full. Try another: join NAME ROOM" }
  }

  @members.push(Member { name })
  @tell_everyone("{name} has joined {@name}. Here now: {listed(@members.map(each => each.name))}.")
}

pub fn Room.leave(edit self, name: Name) {
  @members.retain(member => member.name != name)
  @tell_everyone("{name} has left.")
}

// ## Outboxes

fn Outbox.add_line(edit self, line: Str) {
  if @is_last { return }
  @is_last = @text.size + line.size > max_outbox_size
  @text.add(if @is_last { "! You fell too far behind.\n" } else { "{line}\n" })
}

fn Room.tell_everyone(edit self, line: Str) {
  for edit member in @members { member.outbox.add_line(line) }
}

fn Room.position_of(self, name: Name) -> Int {
  @members.find_where(member => member.name == name) else panic("only a member acts in a room")
}

pub fn Room.has_output_for(self, name: Name) -> Bool {
  @members[@position_of(name)].outbox.text != ""
}

pub fn Room.take_outbox(edit self, name: Name) -> Outbox {
  position = @position_of(name)
  replace(edit @members[position].outbox, Outbox {})
}

test "a player who never reads is cut off, and the others aren't" {
  var room = Room.new("Loft")
  room.join("Ann")
  room.join("Bob")
  for _ in 0..2000 {
    room.join("Cy")
    room.leave("Cy")
    expect not room.take_outbox("Bob").is_last
  }

  outbox = room.take_outbox("Ann")
  expect outbox.is_last and outbox.text.ends_with("! You fell too far behind.\n")
  expect outbox.text.size < max_outbox_size + 100
}
