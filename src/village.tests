import ./fixtures { village_after }

test "a thing travels with whoever holds it, until they fall" {
  carried = village_after([:grab(:king, :ring), :go(:king, :jail)])
  expect carried.place_of_thing(:ring) == :jail
  expect carried.things_in(:lying(:spring)) == []

  fallen = village_after([:grab(:king, :ring), :fall(:king, :moat), :go(:king, :jail)])
  expect fallen.things_in(:lying(:moat)) == [:coat, :ring]
}

test "a thing can be taken from its holder, or roll away from them" {
  stolen = village_after([:grab(:king, :ring), :seek(:goat, :ring), :grab(:goat, :ring)])
  expect stolen.things_in(:held(:goat)) == [:ring] and stolen.things_in(:held(:king)) == []
  expect village_after([:grab(:king, :ring), :roll(:ring, :mill)]).things_in(:held(:king)) == []
}

test "following moves the subject, and summoning moves the object" {
  expect village_after([:follow(:king, :queen)]).beings_at(:green) == [:king, :queen]
  expect village_after([:summon(:king, :queen)]).beings_at(:spring) == [:king, :queen]
}

test "a marriage outlasts a parting, and has to end before the next" {
  wed = village_after([:follow(:king, :queen), :wed(:king, :queen), :follow(:king, :maid)])
  expect wed.obstacle_to(:wed(:king, :maid)) == :already_wed(:king)
  expect wed.obstacle_to(:wed(:maid, :king)) == :already_wed(:king)
  expect wed.after(:jilt(:queen, :king))?.after(:wed(:king, :maid)) is not none
}

test "a divorce ends just one marriage" {
  village = village_after([
    :wed(:goat, :snail),
    :follow(:king, :queen),
    :wed(:king, :queen),
    :jilt(:king, :queen),
  ])
  expect village.spouse_of(:goat) == :snail and village.spouse_of(:queen) is none
}

test "each impossible event has its reason" {
  village = village_after([:grab(:king, :ring)])
  expect village.obstacle_to(:go(:king, :spring)) == :already_there(:king, :spring)
  expect village.obstacle_to(:seek(:king, :ring)) == :already_there(:king, :spring)
  expect village.obstacle_to(:roll(:coat, :moat)) == :already_lying(:coat, :moat)
  expect village.obstacle_to(:wed(:king, :king)) == :oneself(:king)
  expect village.obstacle_to(:wed(:king, :queen)) == :apart(:king, :queen)
  expect village.obstacle_to(:grab(:queen, :ring)) == :out_of_reach(:queen, :ring)
  expect village.obstacle_to(:grab(:king, :ring)) == :already_held(:king, :ring)
  expect village.obstacle_to(:drop(:queen, :ring)) == :not_held(:queen, :ring)
  expect village.obstacle_to(:jilt(:king, :queen)) == :not_wed(:king, :queen)
}

test "an event changes something, and moves one being at most" (seed: Int, events: List<Event>) {
  var rng = random.new(seed)
  var village = Village.scattered(edit rng)
  for event in events {
    next = village.after(event) else continue
    expect next != village
    expect Being.all.count(being => next.place_of(being) != village.place_of(being)) <= 1
    village = next
  }
}
