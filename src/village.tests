import ./fixtures { sample_village }

fn after_all(events: [Event]) -> Village {
  var village = sample_village()
  for event in events {
    village = village.after(event) else panic("{event} can't happen")
  }

  village
}

test "a thing travels with whoever holds it, until they fall" {
  carried = after_all([:grab(:king, :ring), :go(:king, :jail)])
  expect carried.place_of_thing(:ring) == :jail
  expect carried.things_in(:lying(:spring)) == []

  fallen = after_all([:grab(:king, :ring), :fall(:king, :moat), :go(:king, :jail)])
  expect fallen.things_in(:lying(:moat)) == [:coat, :ring]
}

test "a thing can be taken from its holder, or roll away from them" {
  stolen = after_all([:grab(:king, :ring), :seek(:goat, :ring), :grab(:goat, :ring)])
  expect stolen.things_in(:held(:goat)) == [:ring] and stolen.things_in(:held(:king)) == []
  expect after_all([:grab(:king, :ring), :roll(:ring, :mill)]).things_in(:held(:king)) == []
}

test "following moves the subject, and summoning moves the object" {
  expect after_all([:follow(:king, :queen)]).beings_at(:green) == [:king, :queen]
  expect after_all([:summon(:king, :queen)]).beings_at(:spring) == [:king, :queen]
}

test "a marriage outlasts a parting, and has to end before the next" {
  wed = after_all([:follow(:king, :queen), :wed(:king, :queen), :follow(:king, :maid)])
  expect wed.obstacle_to(:wed(:king, :maid)) == :already_wed(:king)
  expect wed.obstacle_to(:wed(:maid, :king)) == :already_wed(:king)
  expect wed.after(:jilt(:queen, :king))?.after(:wed(:king, :maid)) is not none
}

test "a divorce ends just one marriage" {
  village = after_all([
    :wed(:goat, :snail),
    :follow(:king, :queen),
    :wed(:king, :queen),
    :jilt(:king, :queen),
  ])
  expect village.spouse_of(:goat) == :snail and village.spouse_of(:queen) is none
}

test "each impossible event has its reason" {
  village = after_all([:grab(:king, :ring)])
  expect village.obstacle_to(:go(:king, :spring)) == :already_there(:king, :spring)
  expect village.obstacle_to(:seek(:king, :ring)) == :already_there(:king, :spring)
  expect village.obstacle_to(:roll(:coat, :moat)) == :already_lying(:coat, :moat)
  expect village.obstacle_to(:wed(:king, :king)) == :oneself(:king)
  expect village.obstacle_to(:wed(:king, :queen)) == :apart(:king, :queen)
  expect village.obstacle_to(:grab(:queen, :ring)) == :out_of_reach(:queen, :ring)
  expect village.obstacle_to(:grab(:king, :ring)) == :already_held(:king, :ring)
  expect village.obstacle_to(:drop(:queen, :ring)) == :not_held(:queen, :ring)
  expect village.obstacle_to(:jilt(:king, :queen)) == :not_wed(:king, :queen)
}

test "an event changes something, and moves one being at most" (seed: Int, events: List<Event>) {
  var rng = random.new(seed)
  var village = Village.scattered(edit rng)
  for event in events {
    next = village.after(event) else continue
    expect next != village
    expect Being.all.count(being => next.place_of(being) != village.place_of(being)) <= 1
    village = next
  }
}
