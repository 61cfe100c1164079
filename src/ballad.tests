import ./fixtures { ann, bob, read_line, sample_village }

fn Ballad.sing(edit self, first: Str, second: Str) {
  @add(
    SignedLine { author: ann, signature: "Ann", line: read_line(first) },
    SignedLine { author: bob, signature: "Bob", line: read_line(second) },
  )
}

test "the second line can rely on the first" {
  var ballad = Ballad.new(sample_village())
  ballad.sing("the miller's goat fell in the moat", "and then the goat picked up the coat")
  expect ballad.village.spot_of(:coat) == :held(:goat)
  expect ballad.village.place_of_thing(:coat) == :moat
  expect ballad.couplets.size == 1
}

test "if the first line spoils the second, neither happens" {
  var ballad = Ballad.new(sample_village())
  second = "and then the goat picked up the ale"
  expect ballad.village.obstacle_to(read_line(second).event) is none
  expect ballad.sing(
    "the goat fell in the moat in hail",
    second,
  ) fails Mismatch.second_cannot_happen(:out_of_reach(:goat, :ale))
  expect ballad == Ballad.new(sample_village())
}

test "the second line can't pave the way for the first" {
  var ballad = Ballad.new(sample_village())
  expect ballad.sing(
    "and then the goat picked up the coat",
    "the miller's goat fell in the moat",
  ) fails Mismatch.first_cannot_happen(:out_of_reach(:goat, :coat))
}

test "a couplet needs a rhyme, on another word" {
  var ballad = Ballad.new(sample_village())
  first = "the miller's goat fell in the spring"
  expect ballad.sing(first, "at dawn the maid ran to the moat") fails Mismatch.no_rhyme(
    "spring",
    "moat",
  )
  expect ballad.sing(first, "at dawn the maid ran to the spring") fails Mismatch.same_word("spring")
  expect ballad.sing(first, "the maid ran to the moat in spring") fails Mismatch.same_word("spring")
  ballad.sing(first, "the maid ran to the moat poor thing")
}

test "nobody answers their own line" {
  var ballad = Ballad.new(sample_village())
  expect ballad.add(
    SignedLine {
      author: ann,
      signature: "Ann",
      line: read_line("the miller's goat fell in the moat"),
    },
    SignedLine {
      author: ann,
      signature: "Ann",
      line: read_line("and then the goat picked up the coat"),
    },
  ) fails Mismatch.own_line
}
