// A person who is silent for too long between games gives up their seat. Their connection times
// that (talk.stet), from their last line or from `idle_since`, which `finish_game` sets.
part of room

const max_silence = 30m

// When a person who stays silent has to give up their seat. Everyone here was either in the room's
// last game or has sent a line since, to join.
pub fn Room.silence_deadline(self, last_line: MonotonicTime) -> MonotonicTime? {
  if @game is none { max(last_line, @idle_since) + max_silence } else { none }
}
