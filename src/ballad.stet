// The ballad so far, and the village that it has made. Adding a couplet is the only way to change
// either.
import ./identity { PlayerId }
import ./line { Line }
import ./village { Obstacle, Village }

// The signature is what the author was called when they played the line.
pub data SignedLine { author: PlayerId, signature: Text, line: Line }

pub type Couplet { pub readonly first: SignedLine, pub readonly second: SignedLine }
  // It takes two players to make a couplet, and their lines rhyme.
  claim @first.author != @second.author
  claim @first.line.last_card().rhymes_with(@second.line.last_card())

  // No couplet ends both of its lines on the same word.
  claim @first.line.last_card().last_word() != @second.line.last_card().last_word()

pub type Ballad {
  opening: Village,
  pub readonly village: Village,
  pub readonly couplets: List<Couplet> = [],
}
  // Both lines of every couplet have happened, in order, and nothing else has.
  claim replayed(@opening, @couplets) == @village

spec fn replayed(opening: Village, couplets: [Couplet]) -> Village? {
  last = couplets.last() else return opening
  before = try replayed(opening, couplets[..couplets.size - 1])
  after_both(before, last.first.line, last.second.line)
}

spec fn after_both(village: Village, first: Line, second: Line) -> Village? {
  (try village.after(first.event)).after(second.event)
}

// Why two lines don't make a couplet.
pub type Mismatch =
  | own_line
  | same_word(Text)
  | no_rhyme(first: Text, second: Text)
  | first_cannot_happen(Obstacle)
  | second_cannot_happen(Obstacle)

pub fn Ballad.new(village: Village) -> Ballad { Ballad { opening: village, village } }

// The second line is judged in the village that the first has left.
pub spec fn Ballad.accepts(self, first: SignedLine, second: SignedLine) -> Bool {
  first.author != second.author
    and first.line.last_card().rhymes_with(second.line.last_card())
    and after_both(@village, first.line, second.line) is not none
}

pub fn Ballad.add(edit self, first: SignedLine, second: SignedLine) fails Mismatch {
  claim succeeds == (old self).accepts(first, second)

  // A couplet takes effect whole, or not at all.
  claim if succeeds {
    after_both(old @village, first.line, second.line) == @village
      and @couplets == old @couplets + [Couplet { first, second }]
  }

  claim if fails { identical(self, old self) }

  couplet = paired(first, second)
  midway = enacted(@village, first.line) catch e { fail Mismatch.first_cannot_happen(e) }
  @village = enacted(midway, second.line) catch e { fail Mismatch.second_cannot_happen(e) }
  @couplets.push(couplet)
}

fn paired(first: SignedLine, second: SignedLine) -> Couplet {
  if first.author == second.author { fail Mismatch.own_line }
  call = first.line.last_card()
  response = second.line.last_card()
  if call.rhymes_with(response) { return Couplet { first, second } }
  if call.last_word() == response.last_word() { fail Mismatch.same_word(call.last_word()) }
  fail Mismatch.no_rhyme(call.last_word(), response.last_word())
}

fn enacted(village: Village, line: Line) -> Village fails Obstacle {
  if village.obstacle_to(line.event) is some(obstacle) { fail obstacle }
  village.after(line.event) else panic("an event with no obstacle happens")
}
