import ../fixtures { ann, bob }

test "a player who never reads is cut off, and the others aren't" {
  var room = empty_room(1)
  _ = room.join("Ann", Clock.monotonic())
  _ = room.join("Bob", Clock.monotonic())
  for visit in 0..2000 {
    now = Clock.monotonic() + 1s * visit
    cy = room.join("Cy", now)
    room.leave(cy, now)
    expect not room.take_outbox(bob).is_last
  }

  outbox = room.take_outbox(ann)
  expect outbox.is_last and outbox.text.ends_with("! You fell too far behind.\n")
  expect outbox.text.size < max_outbox_size + 100
}
