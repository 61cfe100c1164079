// A secret ending: somebody has to be somewhere, and a fortune has to be made.
import random { Rng }
import ./village { Being, Place, Thing, Village }

pub type Fortune = owns(Being, Thing) | married(Being, Being)

pub data Ending { traveler: Being, destination: Place, fortune: Fortune }

// Neither half is true of a new village, and neither stands in the way of the other.
pub fn Ending.dealt(village: Village, edit rng: Rng) -> Ending {
  traveler = pick(Being.all, edit rng)
  destination = pick(Place.all.filter(place => place != village.place_of(traveler)), edit rng)
  lucky = pick(Being.all, edit rng)
  fortune: Fortune = if rng.below(2) == 0 {
    :owns(lucky, pick(Thing.all.filter(thing => is_far(village, lucky, thing)), edit rng))
  } else {
    :married(lucky, pick(Being.all.filter(being => being != lucky), edit rng))
  }

  Ending { traveler, destination, fortune }
}

// A thing that starts at its owner's feet would make one ending easier than the others.
fn is_far(village: Village, being: Being, thing: Thing) -> Bool {
  village.place_of_thing(thing) != village.place_of(being)
}

fn pick<T: Copy>(choices: [T], edit rng: Rng) -> T {
  rng.choice(choices) else panic("a new village leaves a choice")
}

pub fn Ending.has_arrived(self, village: Village) -> Bool {
  village.place_of(@traveler) == @destination
}

pub fn Ending.has_fortune(self, village: Village) -> Bool {
  match @fortune {
    :owns(being, thing) => village.spot_of(thing) == :held(being)
    :married(a, b) => village.spouse_of(a) == b
  }
}

pub fn Ending.is_true(self, village: Village) -> Bool {
  // The village shows all that the ending asked for.
  claim result
    == (village.beings_at(@destination).has(@traveler) and match @fortune {
      :owns(being, thing) => village.things_in(:held(being)).has(thing)
      :married(a, b) => village.spouse_of(a) == b and village.spouse_of(b) == a
    })

  @has_arrived(village) and @has_fortune(village)
}

test "a dealt ending is three events from true" (seed: Int) {
  var rng = random.new(seed)
  var village = Village.scattered(edit rng)
  ending = Ending.dealt(village, edit rng)
  expect not ending.has_arrived(village) and not ending.has_fortune(village)

  fortunate = match ending.fortune {
    :owns(being, thing) => village.after(:seek(being, thing))?.after(:grab(being, thing))
    :married(a, b) => village.after(:follow(a, b))?.after(:wed(a, b))
  }

  village = fortunate else panic("the fortune can't be made")
  if not ending.has_arrived(village) {
    expect not ending.is_true(village)
    village = village.after(:go(ending.traveler, ending.destination)) else panic("no way there")
  }

  expect ending.is_true(village)
}
