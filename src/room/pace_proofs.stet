// Proves what the limit on a room's pace does. The program never calls this code.
part of room

// A request that comes too fast changes nothing, and only its sender hears of it.
pub fn a_hasty_request_is_only_refused(
  take a: Room,
  viewer: PlayerId,
  id: PlayerId,
  request: Request,
  now: MonotonicTime,
) -> ProofOnly<Bool> {
  proved require request is :rename(_) | :invite | :dismiss(_) | :start
  proved require a.allowance.remaining(pace, now) == 0
  claim result

  spec before = a
  a.handle(id, request, now)
  spec unheard = before.outbox_of(viewer)
  proof_only(
    (not before.is_wound() or identical(a, Room { ..before, members: a.members }))
      and a.roster() == before.roster()
      and a.outbox_of(viewer)
        == if viewer == id { unheard?.with_line("! {too_fast}") } else { unheard }
  )
}

// Apart from a move, any request that another player hears is counted, including any that's added
// later.
pub fn what_others_hear_is_counted(
  take a: Room,
  viewer: PlayerId,
  id: PlayerId,
  request: Request,
  now: MonotonicTime,
) -> ProofOnly<Bool> {
  proved require viewer != id and request is not :say(_) | :answer(..) | :pass
  claim result

  spec unheard = a.outbox_of(viewer)
  var counted = copy a.allowance
  decision = counted.try_take(pace, now)
  a.handle(id, request, now)
  proof_only(
    a.outbox_of(viewer) == unheard or (decision is :allowed and identical(a.allowance, counted))
  )
}

// So is every join that's accepted.
pub fn a_join_is_counted(take a: Room, name: Name, now: MonotonicTime) -> ProofOnly<Bool> {
  claim result

  var counted = copy a.allowance
  decision = counted.try_take(pace, now)
  _ = a.join(name, now) catch _ { return proof_only(true) }
  proof_only(decision is :allowed and identical(a.allowance, counted))
}
