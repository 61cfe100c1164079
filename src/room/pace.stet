// The limit on how fast a room takes commands that everyone hears. pace_proofs.stet proves what it
// does.
part of room

// How fast a room takes joins and the requests that `is_paced` lists. The most that they can send a
// player is about 3 KB for a join and a start, so a whole burst fits in an outbox, and what follows
// is far below the 100 KB a second that a player is expected to read.
const pace = BucketLimit { burst: 30, n: 10, per: 1s }

const too_fast = "Too much is happening in that room at once. Try again in a moment."

// These are heard by everyone, and could be repeated without end. Moves have to wait for their
// turn, and only the player who asks a question hears the answer.
table is_paced(request: Request) -> Bool {
  :rename(_) or :invite or :dismiss(_) or :start => true
  :say(_) or :answer(..) or :pass                => false
  :hint or :look or :hand or :lines or :ballad   => false
}

fn Room.check_pace(self, now: MonotonicTime) {
  if @allowance.remaining(pace, now) < 1 { fail Refused { reason: too_fast } }
}

// Only a command that was carried out is counted, since nobody else hears of one that's refused.
fn Room.spend_allowance(edit self, now: MonotonicTime) {
  claim identical(self, Room { ..old self, allowance: @allowance })

  _ = @allowance.try_take(pace, now)
}
