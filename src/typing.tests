import ./cards { UnknownWord }
import ./command { Misuse, parse }
import ./fixtures { cards_in }

const line_commands: List<Text> = ["scan", "say", "answer 1"]
const plain_line = "the miller's goat fell in the moat"

fn chars_with(property: Str) -> List<Char> {
  ranges = unicode.property_ranges(property) else panic("{property} isn't a property")
  var chars = List<Char>()
  for range in ranges.chunks(2) {
    for code in range[0]..=range[1] { chars.push(Char.of(u32(code)) else continue) }
  }

  chars
}

// ## Case and punctuation

test "spelling ignores case and punctuation" {
  expect cards_in("Alas!  The MILLER’S goat, poor thing.").map(each => Text(each.text()))
    == ["alas", "the", "miller's", "goat", "poor thing"]
  expect cards_in(" , ") == []
  expect cards_in("the goats") fails UnknownWord { word: "goats" }
  expect cards_in("the goat fell") fails UnknownWord { word: "fell" }
}

test "dashes, brackets and a phone's quotation marks are ignored too" {
  typed = each(
    "the miller's goat - poor thing",
    "the miller's goat (poor thing)",
    "the miller's goat—poor thing…",
    "“the miller’s goat, poor thing”",
    "'the miller's goat, poor thing'",
    "the millers goat, poor thing",
  )

  expect cards_in(typed).map(each => Text(each.text())) == ["the", "miller's", "goat", "poor thing"]
}

test "no punctuation mark changes the cards, whichever word it stands beside" {
  words = "and then the miller's goat fell in the moat".words().list()
  plain = cards_in(words.join(" "))
  expect plain.size == 7
  for code in u32(0)..0x1_0000 {
    mark = Char.of(code) else continue
    is_ascii_mark = mark is '!'..='/' | ':'..='@' | '['..='`' | '{'..='~'
    if not is_ascii_mark and not unicode.category(mark).label.starts_with("P") { continue }
    for gap in ["{mark} ", " {mark}", " {mark} "] {
      expect cards_in("{mark}{words.join(gap)}{mark}") == plain
    }
  }
}

test "every mark that looks like an apostrophe counts as one" {
  mark = each("\u{2018}\u{2019}\u{201b}`\u{b4}\u{2bc}\u{2032}\u{ff07}".char_list())
  typed = "{each(line_commands)} {each(plain_line, "'the vicar's goat fell in the moat'")}"
  expect parse(typed.replace("'", "{mark}")) == parse(typed)
}

// ## Emoji and invisible characters

// These are the ways that Unicode builds an emoji.
test "every emoji is ignored, however it's built" {
  set_time_limit(120s)
  plain = parse("scan {plain_line}")
  for base in chars_with("Emoji") + chars_with("Extended_Pictographic") {
    forms: List<Text> = if base is '0'..='9' | '#' | '*' {
      ["{base}\u{fe0f}\u{20e3}", "{base}\u{20e3}"]
    } else if unicode.is_letter(base) {
      ["{base}\u{fe0f}"]
    } else {
      ["{base}", "{base}\u{fe0e}", "{base}\u{1f3fd}\u{200d}{base}\u{fe0f}"]
    }

    expect parse("{forms.join("")}scan {plain_line}{forms.join(" ")}") == plain
  }
}

test "an emoji is ignored beside any word of a command that has a line" {
  scotland = "\u{1f3f4}\u{e0067}\u{e0062}\u{e0073}\u{e0063}\u{e0074}\u{e007f}"
  emoji = each("\u{2764}\u{fe0f}", "7\u{fe0f}\u{20e3}", "\u{1f1ee}\u{1f1ea}", scotland)
  typed = "{each(line_commands)} {plain_line}"
  gap = each("{emoji}", "{emoji} ", " {emoji}", " {emoji} ")
  expect parse(gap + typed.replace(" ", gap) + gap) == parse(typed)
}

test "a zero-width space is ignored anywhere in a command that has a line" {
  typed = "{each(line_commands)} {plain_line}"
  for at in 0..=typed.size {
    expect parse("{typed[..at]}\u{200b}{typed[at..]}") == parse(typed)
  }
}

test "no other letter, digit or accent is ignored, even straight after an emoji" {
  set_time_limit(120s)
  for char in chars_with("L") + chars_with("N") + chars_with("M") {
    if char is '\u{2bc}' | '\u{fe0e}' | '\u{fe0f}' { continue }
    expect parse("scan \u{2764}{char}") fails Misuse(e) and e.advice.starts_with("No card fits")
  }
}
