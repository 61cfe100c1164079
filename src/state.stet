// The rooms, which all connections share. A change runs on a draft, so if it fails or panics, the
// rooms stay as they were and the other connections carry on.
import shared_state { SharedState, Table, Visitor }
import tasks
import server/listener
import ./command { Name, Request }
import ./identity { PlayerId }
import ./room { Outbox, Room }

const room_changed = tasks.Notify.new()

pub shared port Shared = SharedState<State>

// A room goes when its last person does, so the listener's limit on connections also limits these.
pub type State { rooms: Table<Name, Room> = Table(), fixed_seed: Int?, turn_time: Duration }

fn State.visit_tables(edit self, edit visitor: Visitor) { @rooms.visit(edit visitor) }

pub fn new(fixed_seed: Int?, turn_time: Duration) -> SharedState<State> {
  shared_state.new(State { fixed_seed, turn_time }, State.visit_tables)
}

// A player's place in a room. However their connection ends, this is dropped and they leave.
pub unique type Seat { room: Name, player: PlayerId, last_line: MonotonicTime }
  cleanup leave(room, player)

pub fn join(room: Name, name: Name) -> Seat {
  player = shared_state.change(Shared, (state, tx) => {
    seed: i128 = if state.fixed_seed is some(fixed) { fixed } else { Random.bytes(8).load_le64(0) }
    now = Clock.monotonic()
    id = state.rooms.get_or_insert(room, Room.new(room, seed, state.turn_time, now)).join(name, now)
    tx.wake_all(news_of(room))
    id
  })

  Seat { room, player, last_line: Clock.monotonic() }
}

fn leave(name: Name, player: PlayerId) {
  // A shutdown closes connections one by one. Their players haven't left, so it mustn't finish a
  // game in favor of whoever is closed last.
  if listener.is_draining() { return }

  shared_state.change(Shared, (state, tx) => {
    edit room = state.rooms.at_to_edit(name)
    room.leave(player, Clock.monotonic())
    if room.is_deserted() { state.rooms.remove(name) }
    tx.wake_all(news_of(name))
  })
}

// Runs until it's canceled. A panic in one room doesn't stop the clocks of the others. The room's
// `bard_pause` counts on a tick every second.
pub fn run_turn_clocks() {
  while tasks.sleep(1s) is :woke {
    now = Clock.monotonic()
    due = shared_state.read(Shared, state => state.rooms.keys_where((_, room) => room.is_due(now)))
    for name in due {
      tasks.isolated(() => tick(name)) catch why { Log.line("a room's clock failed: {why}") }
    }
  }
}

fn tick(name: Name) {
  // A shutdown abandons the games, so nothing may play one on to its verdict.
  if listener.is_draining() { return }

  shared_state.change(Shared, (state, tx) => {
    edit room = state.rooms.get_to_edit(name) else return
    room.tick(Clock.monotonic())
    tx.wake_all(news_of(name))
  })
}

fn news_of(room: Name) -> tasks.Notify { room_changed.derive_from_text(room) }

// This is woken whenever the player may have something new to be sent.
pub fn Seat.news(self) -> tasks.Notify { news_of(@room) }

pub fn Seat.request(self, request: Request) {
  shared_state.change(Shared, (state, tx) => {
    state.rooms.at_to_edit(@room).handle(@player, request, Clock.monotonic())
    tx.wake_all(@news())
  })
}

pub fn Seat.has_output(self) -> Bool {
  shared_state.read(Shared, state => state.rooms.at(@room).has_output_for(@player))
}

// Call this whenever the player has sent a whole line.
pub fn Seat.restart_silence(edit self) { @last_line = Clock.monotonic() }

// How much longer the player may stay silent.
pub fn Seat.time_left(self) -> Duration {
  deadline = shared_state.read(Shared, state => state.rooms.at(@room).silence_deadline(@last_line))
  (deadline else return forever) - Clock.monotonic()
}

pub fn Seat.take_outbox(self) -> Outbox {
  shared_state.change(Shared, (state, _) => state.rooms.at_to_edit(@room).take_outbox(@player))
}
