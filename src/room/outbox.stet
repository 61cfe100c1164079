// What each person in a room has yet to be sent.
part of room

const max_outbox_size = 64 << 10  // A player who falls further behind than this is disconnected.
const too_far_behind = "! You fell too far behind.\n"

// If `is_last` is set, the player's connection ends after this text.
pub data Outbox { text: Text = "", is_last: Bool = false }

fn Outbox.add_line(edit self, line: Str) {
  claim @unsent() == (old self).unsent().with_line(line)

  if @is_last { return }
  @is_last = @text.size + line.size > max_outbox_size
  @text.add(if @is_last { too_far_behind } else { "{line}\n" })
}

fn Room.tell(edit self, id: PlayerId, line: Str) {
  claim identical(self, Room { ..old self, members: @members })
  claim @roster() == (old self).roster()

  // Nobody else hears it.
  claim every each: PlayerId {
    @outbox_of(each)
      == if each == id {
        (old self).outbox_of(each)?.with_line(line)
      } else {
        (old self).outbox_of(each)
      }
  }

  position = @position_of(id)
  if edit @members[position].outbox is some(outbox) { outbox.add_line(line) }
}

fn Room.tell_everyone(edit self, line: Str) {
  claim identical(self, Room { ..old self, members: @members })
  claim @roster() == (old self).roster()
  claim every id: PlayerId { @outbox_of(id) == (old self).outbox_of(id)?.with_line(line) }

  for edit member in @members {
    if edit member.outbox is some(outbox) { outbox.add_line(line) }
  }
}

pub fn Room.has_output_for(self, id: PlayerId) -> Bool {
  @members[@position_of(id)].outbox is some(outbox) and outbox.text != ""
}

pub fn Room.take_outbox(edit self, id: PlayerId) -> Outbox {
  // A player is given their own outbox, and the others' are left alone.
  claim @members.size == old @members.size
  claim every at, was in old @members {
    if was.id == id { was.outbox == result } else { @members[at] == was }
  }

  position = @position_of(id)
  edit outbox = @members[position].outbox else panic("only a person has a connection")
  replace(edit outbox, Outbox {})
}
