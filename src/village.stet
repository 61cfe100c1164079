// The village: who and what is where, and the events that change that.
import random { Rng }

pub type Being = miller | king | queen | maid | goat | snail
pub type Thing = coat | ring | tureen | spade | ale | quill
pub type Place = moat | spring | green | glade | jail | mill

// A thing that's held has no place of its own, so it can't be left behind when its holder moves.
pub type Spot = lying(Place) | held(Being)

pub type Event =
  | go(Being, Place)
  | fall(Being, Place)    // goes there, and drops everything
  | roll(Thing, Place)    // out of anyone's hands
  | follow(Being, Being)  // the first goes to the second
  | summon(Being, Being)  // the second comes to the first
  | seek(Being, Thing)    // goes to where the thing is
  | grab(Being, Thing)    // from the ground, or from whoever holds it
  | drop(Being, Thing)
  | wed(Being, Being)
  | jilt(Being, Being)

// Why an event can't happen.
pub type Obstacle =
  | already_there(Being, Place)
  | already_lying(Thing, Place)
  | oneself(Being)
  | apart(Being, Being)
  | out_of_reach(Being, Thing)
  | already_held(Being, Thing)
  | not_held(Being, Thing)
  | already_wed(Being)
  | not_wed(Being, Being)

// Each array is indexed by the position of a Being or a Thing.
pub type Village { places: [Place; 6], spots: [Spot; 6], spouses: [Being?; 6] = [none; 6] }
  // A marriage is between two, and nobody is in more than one.
  claim every being: Being {
    if @spouses[Int(being)] is some(spouse) { spouse != being and @spouses[Int(spouse)] == being }
  }

// Nobody starts out married or holding anything.
pub fn Village.new(places: [Place; 6], things: [Place; 6]) -> Village {
  var spots = [Spot.lying(things[0]); 6]
  for at, place in things { spots[at] = :lying(place) }
  Village { places, spots }
}

// Puts one being and one thing in each place.
pub fn Village.scattered(edit rng: Rng) -> Village {
  Village.new(shuffled_places(edit rng), shuffled_places(edit rng))
}

fn shuffled_places(edit rng: Rng) -> [Place; 6] {
  var places: [Place; 6] = [:moat, :spring, :green, :glade, :jail, :mill]
  rng.shuffle(edit places)
  places
}

// ## Where things are

pub fn Village.place_of(self, being: Being) -> Place { @places[Int(being)] }

pub fn Village.spot_of(self, thing: Thing) -> Spot { @spots[Int(thing)] }

pub fn Village.spouse_of(self, being: Being) -> Being? { @spouses[Int(being)] }

pub fn Village.place_of_thing(self, thing: Thing) -> Place {
  match @spot_of(thing) {
    :lying(place) => place
    :held(holder) => @place_of(holder)
  }
}

pub fn Village.beings_at(self, place: Place) -> List<Being> {
  Being.all.filter(being => @place_of(being) == place)
}

pub fn Village.things_in(self, spot: Spot) -> List<Thing> {
  Thing.all.filter(thing => @spot_of(thing) == spot)
}

// Everyone is found in exactly one place.
pub proof fn a_being_is_in_one_place(village: Village, being: Being, other: Place) {
  claim village.beings_at(village.place_of(being)).has(being)
  claim if other != village.place_of(being) { not village.beings_at(other).has(being) }
}

// Every thing lies in exactly one place or is in exactly one pair of hands, and never both.
pub proof fn a_thing_is_in_one_spot(village: Village, thing: Thing, other: Spot) {
  claim village.things_in(village.spot_of(thing)).has(thing)
  claim if other != village.spot_of(thing) { not village.things_in(other).has(thing) }
}

// ## Events

// Returns none if the event can happen now. One that would change nothing can't.
pub fn Village.obstacle_to(self, event: Event) -> Obstacle? {
  claim (result is none) == @allows(event)

  match event {
    :follow(a, b) | :summon(a, b) | :wed(a, b) | :jilt(a, b) if a == b => :oneself(a)
    :go(being, place) | :fall(being, place) => @obstacle_to_moving(being, place)
    :follow(mover, other) | :summon(other, mover) => @obstacle_to_moving(mover, @place_of(other))
    :seek(being, thing) => @obstacle_to_moving(being, @place_of_thing(thing))
    :roll(thing, place) if @spot_of(thing) == :lying(place) => :already_lying(thing, place)
    :grab(being, thing) if @spot_of(thing) == :held(being) => :already_held(being, thing)
    :grab(being, thing) if @place_of_thing(thing) != @place_of(being) => :out_of_reach(being, thing)
    :drop(being, thing) if @spot_of(thing) != :held(being) => :not_held(being, thing)
    :wed(a, _) if @spouse_of(a) is not none => :already_wed(a)
    :wed(_, b) if @spouse_of(b) is not none => :already_wed(b)
    :wed(a, b) if @place_of(a) != @place_of(b) => :apart(a, b)
    :jilt(a, b) if @spouse_of(a) != b => :not_wed(a, b)
    :roll(..) | :grab(..) | :drop(..) | :wed(..) | :jilt(..) => none
  }
}

spec fn Village.allows(self, event: Event) -> Bool {
  match event {
    :go(being, place) | :fall(being, place) => @place_of(being) != place
    :roll(thing, place) => @spot_of(thing) != :lying(place)
    :follow(a, b) | :summon(a, b) => @place_of(a) != @place_of(b)
    :seek(being, thing) => not @is_beside(being, thing)
    :grab(being, thing) => @is_beside(being, thing) and @spot_of(thing) != :held(being)
    :drop(being, thing) => @spot_of(thing) == :held(being)
    :wed(a, b) => {
      a != b and @place_of(a) == @place_of(b) and @spouse_of(a) is none and @spouse_of(b) is none
    }
    :jilt(a, b) => @spouse_of(a) == b
  }
}

spec fn Village.is_beside(self, being: Being, thing: Thing) -> Bool {
  @spot_of(thing) == :lying(@place_of(being))
    or (@spot_of(thing) is :held(holder) and @place_of(holder) == @place_of(being))
}

fn Village.obstacle_to_moving(self, being: Being, place: Place) -> Obstacle? {
  if @place_of(being) == place { :already_there(being, place) } else { none }
}

// The village once the event has happened, or none if there's an obstacle to it.
pub fn Village.after(self, event: Event) -> Village? {
  claim (result is none) == (@obstacle_to(event) is not none)

  // What the line said is now true, and something has changed.
  claim if result is some(next) { next.bears_out(event) and next != self }

  // The rest of the village is left alone.
  claim if result is some(next) {
    every being: Being {
      moves(event, being) or next.place_of(being) == @place_of(being)
    }
  }

  claim if result is some(next) {
    every being: Being {
      weds_or_parts(event, being) or next.spouse_of(being) == @spouse_of(being)
    }
  }

  claim if result is some(next) {
    every thing: Thing {
      if event is :fall(being, place) and @spot_of(thing) == :held(being) {
        next.spot_of(thing) == :lying(place)
      } else {
        handles(event, thing) or next.spot_of(thing) == @spot_of(thing)
      }
    }
  }

  // Nobody comes by a thing or a spouse from a distance.
  claim if result is some(next) {
    every being: Being, thing: Thing {
      if next.spot_of(thing) == :held(being) { @place_of_thing(thing) == @place_of(being) }
    }
  }

  claim if result is some(next) {
    every being: Being {
      if next.spouse_of(being) is some(spouse) and @spouse_of(being) != spouse {
        @spouse_of(being) is none and @place_of(being) == @place_of(spouse)
      }
    }
  }

  if @obstacle_to(event) is not none { return none }
  var places = @places, spots = @spots, spouses = @spouses
  match event {
    :go(being, place) => places[Int(being)] = place
    :fall(being, place) => {
      places[Int(being)] = place
      for edit spot in spots {
        if spot == :held(being) { spot = :lying(place) }
      }
    }
    :roll(thing, place) => spots[Int(thing)] = :lying(place)
    :follow(mover, other) | :summon(other, mover) => places[Int(mover)] = @place_of(other)
    :seek(being, thing) => places[Int(being)] = @place_of_thing(thing)
    :grab(being, thing) => spots[Int(thing)] = :held(being)
    :drop(being, thing) => spots[Int(thing)] = :lying(@place_of(being))
    :wed(a, b) => {
      spouses[Int(a)] = b
      spouses[Int(b)] = a
    }
    :jilt(a, b) => {
      spouses[Int(a)] = none
      spouses[Int(b)] = none
    }
  }

  Village { places, spots, spouses }
}

spec fn Village.bears_out(self, event: Event) -> Bool {
  match event {
    :go(being, place) => @place_of(being) == place
    :fall(being, place) => {
      @place_of(being) == place and every thing: Thing { @spot_of(thing) != :held(being) }
    }
    :roll(thing, place) => @spot_of(thing) == :lying(place)
    :follow(a, b) | :summon(a, b) => @place_of(a) == @place_of(b)
    :seek(being, thing) => @place_of(being) == @place_of_thing(thing)
    :grab(being, thing) => @spot_of(thing) == :held(being)
    :drop(being, thing) => @spot_of(thing) == :lying(@place_of(being))
    :wed(a, b) => @spouse_of(a) == b and @spouse_of(b) == a
    :jilt(a, b) => @spouse_of(a) is none and @spouse_of(b) is none
  }
}

spec fn moves(event: Event, being: Being) -> Bool {
  event is :go(mover, _) | :fall(mover, _) | :follow(mover, _) | :summon(_, mover) | :seek(mover, _)
    and mover == being
}

spec fn weds_or_parts(event: Event, being: Being) -> Bool {
  event is :wed(a, b) | :jilt(a, b) and (being == a or being == b)
}

spec fn handles(event: Event, thing: Thing) -> Bool {
  event is :roll(handled, _) | :grab(_, handled) | :drop(_, handled) and handled == thing
}
