// All that Ann is sent as a new server's first game begins.
fn first_deal(fixed_seed: Int?) -> Text {
  with Shared = new(fixed_seed, 3m) {
    seats = (join("Tavern", "Ann"), join("Tavern", "Bob"))
    seats.0.request(:start)
    seats.0.take_outbox().text
  }
}

// No time passes here, so a seed from the clock would repeat, as would a name or a counter.
test "without a fixed seed, the same players in the same room get a different deal each time" {
  expect Set.of(List.filled_by(200, _ => first_deal(none))).size == 200
  expect first_deal(5) == first_deal(5)
}
