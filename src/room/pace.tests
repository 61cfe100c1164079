import ../fixtures { ann }

test "a room takes 30 paced commands at once, and then 10 a second" {
  var room = empty_room(1)
  start = Clock.monotonic()
  _ = room.join("Ann", start)
  for (elapsed, accepted) in [(0ms, 29), (99ms, 0), (100ms, 1), (1100ms, 10), (1h, 30)] {
    for attempt in 0..40 {
      room.handle(ann, :rename("A{elapsed.ms()}x{attempt}"), start + elapsed)
    }

    heard = room.take_outbox(ann).text
    expect heard.count("is now called") == accepted and heard.count(too_fast) == 40 - accepted
  }
}

test "questions, moves and refused commands don't use up a room's allowance" {
  var room = started_room(1)
  for _ in 0..40 {
    for typed in ["hint", "look", "pass", "start", "invite", "dismiss Lark", "rename Bob"] {
      expect not room.type_in(ann, typed).contains(too_fast)
    }

    expect room.join("Dee", Clock.monotonic()) fails Refused { .. }
  }

  expect room.type_in(ann, "rename Dee") == "Ann is now called Dee.\n"
}

// ## Floods

type Stranger = Int where 0 <= it < max_players - 1
type Deed = sit_down | get_up | follow_hint | ask(Request)

// Ann's room, and the strangers who have a seat in it. She reads 100 KB a second and never types.
data Siege { room: Room, now: MonotonicTime, seats: Map<Int, PlayerId> = Map(), unread: Int = 0 }

fn Siege.new(seed: Int) -> Siege {
  now = Clock.monotonic()
  var room = Room.new("Abcdefghijklmnop", seed, 1s, now)
  _ = room.join("Ann", now)
  Siege { room, now }
}

// A stranger who has no seat begins by asking for one.
fn Siege.act(edit self, stranger: Stranger, deed: Deed) {
  if not @seats.has(stranger) {
    @seats[stranger] = @room.join("S{stranger.zero_pad(15)}", @now) catch _ { return }
  }

  id = @seats.get(stranger) else panic("they've just sat down")
  match deed {
    :sit_down => {}
    :get_up => {
      @room.leave(id, @now)
      _ = @seats.swap_remove(stranger)
    }
    :follow_hint => if @room.game?.current_player().id == id { @room.play_a_move(@now) }
    :ask(request) => @room.handle(id, request, @now)
  }

  for _, each in @seats { _ = @room.take_outbox(each) }
}

// It gives her no credit for what the network would hold.
fn Siege.expect_ann_keeps_up(edit self, pause: Duration) {
  @unread += @room.take_outbox(ann).text.size
  expect @unread < max_outbox_size
  @unread = max(@unread - pause.micros() / 10, 0)
  @now += pause
  @room.tick(@now)
}

test "whatever others do over and over, a player who reads 100 KB a second keeps up" (
  seed: Int,
  routine: [(Stranger, Deed); 6],
  micros_apart: u8,
) {
  set_time_limit(120s)
  var siege = Siege.new(seed)
  for _ in 0..300 {
    for (stranger, deed) in routine {
      siege.act(stranger, deed)
      siege.expect_ann_keeps_up(1us * micros_apart)
    }
  }
}

// Nothing sends her more than a new game does.
test "a player who reads 100 KB a second keeps up with games that are abandoned at once" {
  set_time_limit(120s)
  (strangers, pause) = (each(1, 2, 5), each(0s, 1ms, 10ms))
  var siege = Siege.new(1)
  for _ in 0..100 {
    for deed in [Deed.sit_down, :ask(:start), :follow_hint, :follow_hint, :get_up] {
      for stranger in 0..strangers {
        siege.act(stranger, deed)
        siege.expect_ann_keeps_up(pause)
      }
    }
  }
}
