// Decides what's ignored in what a player types: case everywhere, emoji and invisible characters in
// a command that has a line, and punctuation in the line itself.
import unicode

// The whole command, ready to be split at its spaces.
pub fn plain_command(typed: [u8]) -> Text {
  text = typed.utf8_lossy().lower_ascii()
  if text.is_ascii() { return text }

  // The other commands keep their emoji, so that a name with one is refused.
  plain = without_emoji_or_invisibles(text)
  if plain.words().first() is some("say" | "answer" | "scan") { plain } else { text }
}

// The marks that keyboards give for an apostrophe.
const apostrophes = "'`\u{b4}\u{2bc}\u{2018}\u{2019}\u{201b}\u{2032}\u{ff07}"

// Splits the line from a plain command, or a card's text. Punctuation separates words, but for an
// apostrophe, which is dropped.
pub fn words_of_line(text: Str) -> List<Text> {
  plain = unicode.split_where(text, char => apostrophes.chars.has(char)).join("")
  unicode
    .split_where(plain, char => char.is_space() or unicode.is_punctuation_or_symbol(char))
    .filter(word => word != "")
    .map(word => Text(word))
}

// ## Emoji and invisible characters

const keycap: Char = '\u{20e3}'         // makes an emoji of the digit, # or * before it
const information = "\u{2139}\u{fe0f}"  // Without its selector, this one is a letter.

// The second property has room for emoji that are newer than our tables.
const ranges: List<Int> = ranges_of("Emoji") + ranges_of("Extended_Pictographic")

fn ranges_of(property: Str) -> List<Int> {
  unicode.property_ranges(property) else panic("Unicode has no such property")
}

// Each emoji becomes a space, since it separates words as punctuation does. What can't be seen is
// dropped, so that it doesn't split a word.
fn without_emoji_or_invisibles(text: Str) -> Text {
  var plain = ""
  for char in text.replace(information, " ").chars {
    if char == keycap and plain.bytes.last() is some('0'..='9' | '#' | '*') {
      _ = plain.pop()
      plain.push(' ')
    } else if is_picture(char) {
      plain.push(' ')
    } else if not is_invisible(char) {
      plain.push_char(char)
    }
  }

  plain
}

// Unicode also lists digits, # and *, and one letter, which are only emoji in the forms above.
fn is_picture(char: Char) -> Bool {
  Int(char) > 0x7f
    and not unicode.is_letter(char)
    and ranges.chunks(2).any(range => range[0] <= Int(char) <= range[1])
}

table is_invisible(char: Char) -> Bool {
  '\u{200b}'                => true  // a zero-width space
  '\u{200d}'                => true  // a joiner
  '\u{fe0e}' or '\u{fe0f}'  => true  // selectors
  '\u{e0020}'..='\u{e007f}' => true  // the tags that spell a flag such as Scotland's
  else                      => false
}
