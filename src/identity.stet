// Who a player is, apart from what they're called.

// A room gives one to each player as they sit down, and never gives it to another. Seats, turns,
// lines and secrets all belong to an id, and a name is only for people to read and type.
pub type PlayerId = distinct Int
