// The turn clock, which hurries people and moves for bards.
part of room

const warning_time = 30s

// A bard moves at the first tick after this pause. Ticks are a second apart, which leaves half a
// second to spare at each end of the one to three seconds that people are promised.
const bard_pause = 1500ms

// Times the player whose turn it is, and starts again whenever the game moves on. When it ends, a
// person is out of time, and a bard makes its move.
data TurnClock { stage: Stage, ends: MonotonicTime, needs_warning: Bool }
data Stage { turn: Int, has_answered: Bool }

fn Room.wind_clock(edit self, now: MonotonicTime) {
  claim identical(self, Room { ..old self, clock: @clock })
  claim @has_wound(old @clock, now)

  stage = @game.map(game => Stage { turn: game.turn, has_answered: game.has_answered })
  if stage == @clock?.stage { return }
  time = if @game is some(game) and game.is_bards_turn() { bard_pause } else { @turn_time }
  @clock = stage.map(current => TurnClock {
    stage: current,
    ends: now + time,
    needs_warning: time > warning_time,
  })
}

// Whether `tick` has anything to do.
pub fn Room.is_due(self, now: MonotonicTime) -> Bool {
  clock = @clock else return false
  now >= clock.ends or (clock.needs_warning and clock.ends - now <= warning_time)
}

// Moves for a bard, warns a person whose time is nearly up, or passes for one whose time is.
pub fn Room.tick(edit self, now: MonotonicTime) {
  if not @is_due(now) { return }
  game = @game else panic("the clock only runs in a game")
  if game.is_bards_turn() { return @play_for_bard(now) }

  id = game.current_player().id
  edit clock = @clock else panic("a room that's due has a clock")
  if now < clock.ends {
    clock.needs_warning = false
    @tell(id, "You have {warning_time} left.")
  } else {
    @tell_everyone("{@name_of(id)} is out of time.")
    @handle(id, :pass, now)
  }
}

// A bard's move is a request like anyone's, so the same rules judge it. It takes just one number
// from the room, or the next bard's choice would depend on this one's hand.
fn Room.play_for_bard(edit self, now: MonotonicTime) {
  game = @game else panic("bards only move in a game")
  move = bard.choose(game, @bard_rng.next())
  @carry_out(game.current_player().id, move, now) catch _ { panic("a bard's move was refused") }
  @wind_clock(now)
}
