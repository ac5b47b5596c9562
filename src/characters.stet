// Cuts text into the characters that fill cells.
import unicode

// A line break, or what a reader sees as one character: a code point together with any variation
// selector or combining mark that follows it. Each takes one cell, apart from a line break.
pub type Character = Text

pub type Unprintable = control_character | stray_mark

pub fn is_line_break(character: Str) -> Bool { character == "\n" or character == "\r\n" }

// Fails if the text has something that can't be set in a cell. Text is never normalized, since
// proofreaders have to see the exact form of each character.
pub fn split(text: Str) -> List<Character> {
  claim if succeeds { result.join("") == text }

  var characters = List<Character>(), starts_line = true
  var graphemes = unicode.graphemes(text)
  while not graphemes.rest.is_empty() {
    invariant characters.join("") + graphemes.rest == text

    character = graphemes.next() else panic("any text begins with a grapheme")
    if character.has_controls() and not is_line_break(character) {
      fail Unprintable.control_character
    }

    // Anywhere else, a mark is already part of the character before it.
    if starts_line and is_mark(character) { fail Unprintable.stray_mark }
    starts_line = is_line_break(character)
    characters.push(character)
  }

  characters
}

// Whether it would become part of any letter that it was put after.
fn is_mark(character: Str) -> Bool { unicode.grapheme_count("あ{character}") == 1 }
