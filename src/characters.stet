// Cuts text into the characters that fill cells.
import unicode

// A line break, a page break, or what a reader sees as one character: a code point together with
// any variation selector or combining mark that follows it. Each takes one cell, apart from a
// break.
pub type Character = Text

// The most that a correction may quote, and so the most that one character may have.
pub const max_code_points = 1_000

pub type Fault = control_character | stray_combining_mark | too_long

// A character that can't be set, known by its first code point. `position` is its place in its
// line, and both count from 1.
pub data Unprintable { fault: Fault, code_point: Char, line: Int, position: Int }

pub fn is_line_break(character: Str) -> Bool { character == "\n" or character == "\r\n" }

// A form feed.
pub fn is_page_break(character: Str) -> Bool { character == "\u{c}" }

// Either kind ends a paragraph.
pub fn is_break(character: Str) -> Bool { is_line_break(character) or is_page_break(character) }

// Text is never normalized, since proofreaders have to see the exact form of each character.
pub fn split(text: Str) -> List<Character> {
  claim result.join("") == text

  var characters = List<Character>()
  var graphemes = unicode.graphemes(text)
  while not graphemes.rest.is_empty() {
    // What's been cut off and what's left are always the whole text.
    invariant characters.join("") + graphemes.rest == text

    characters.push(graphemes.next() else panic("any text begins with a grapheme"))
  }

  characters
}

// Fails at the first character that can't be set in a cell. It's only for text that's being sent
// in, since what's saved may have been taken under looser rules.
pub fn check_printable(text: [Character]) {
  var line = 1, position = 1, starts_paragraph = true
  for character in text {
    if fault_of(character, starts_paragraph) is some(fault) {
      (code_point, _) = character.bytes.decode_char(0) else panic("no character is empty")
      fail Unprintable { fault, code_point, line, position }
    }

    starts_paragraph = is_break(character)
    if is_line_break(character) {
      line += 1
      position = 1
    } else {
      position += 1
    }
  }
}

fn fault_of(character: Str, starts_paragraph: Bool) -> Fault? {
  if is_control(character) { return :control_character }
  if character.char_count() > max_code_points { return :too_long }

  // Anywhere else, a combining mark joins the character before it.
  if starts_paragraph and is_combining(character) { return :stray_combining_mark }
  none
}

// How many characters, from the first, it takes to spell `text`. It's none if they don't spell it.
pub fn count_spelling(characters: [Character], text: Str) -> Int? {
  claim if result is some(count) {
    1 <= count <= characters.size and characters[..count].join("") == text
  }

  claim every count in 1..=characters.size {
    if characters[..count].join("") == text { result is some(fewest) and fewest <= count }
  }

  var spelled = ""
  for done, character in characters {
    invariant spelled == characters[..done].join("")

    spelled.add(character)
    if spelled == text { return done + 1 }
  }

  none
}

// Whether Unicode's rules for cutting text class it as Control, as they do a tab or a zero-width
// space, and it isn't a break. Those and breaks are the only characters that an accent won't join.
fn is_control(character: Str) -> Bool {
  not is_break(character) and unicode.grapheme_count("{character}\u{301}") > 1
}

// Whether it would become part of any letter that it was put after.
fn is_combining(character: Str) -> Bool { unicode.grapheme_count("あ{character}") == 1 }
