// Flows characters into columns, and columns into pages.
part partings, typesetting

import ./characters { Character, is_break, is_line_break, is_page_break }
import ./edits { Edit, Span }

pub type Extent = Int where 1 <= it <= 100

pub data Format {
  rows: Extent,     // the cells in a column
  columns: Extent,  // the columns on a page
  may_not_begin: Set<Char>,
  may_not_end: Set<Char>,
}

// A column's characters, from top to bottom. If it ends a paragraph, its cells are followed by a
// line break, a page break, or both in that order.
pub type Column = List<Character>

// A page's columns, from right to left.
pub type Page = List<Column>

pub fn text_of(pages: [Page]) -> List<Character> {
  claim result == reading_of(pages)

  var text = List<Character>()
  for done, page in pages {
    for at, column in page {
      invariant text == reading_of(pages[..done]) + reading_of_page(page[..at])

      text.extend(column)
    }
  }

  text
}

pub fn write_page(edit text: Text, page: [Column]) {
  claim text == old text + reading_of_page(page).join("")

  for column in page {
    spec earlier = text
    for done, character in column {
      invariant text == earlier + column[..done].join("")

      text.add(character)
    }
  }
}

// Only an old book has `partings`.
pub fn Format.lay_out(self, text: [Character], partings: Partings = Set()) -> List<Page> {
  claim reading_of(result) == text
  claim every page in result {
    1 <= page.size <= @columns and every column in page { fits(column, @rows) }
  }

  claim @sets(text, result, partings)

  var pages = List<Page>(), done = 0
  while done < text.size {
    // The pages so far read as the text so far.
    invariant 0 <= done <= text.size and reading_of(pages) == text[..done]

    // Each of them was set from the text that was left when it began.
    invariant every i in 0..pages.size {
      @begins_with_page(text[start_of_page(pages, i)..], pages[i], partings)
    }

    (page, size) = @fill_page(text[done..], partings)
    pages.push(page)
    done += size
  }

  pages
}

// Returns the page that `text` begins with, and how many characters are on it.
fn Format.fill_page(self, text: [Character], partings: Partings) -> (Page, Int) {
  require not text.is_empty()
  claim 1 <= result.1 <= text.size and reading_of_page(result.0) == text[..result.1]
  claim 1 <= result.0.size <= @columns and every column in result.0 { fits(column, @rows) }
  claim @begins_with_page(text, result.0, partings)

  var page = List<Column>(), done = 0
  while done < text.size and page.size < @columns {
    size = @column_size(text[done..], partings)
    page.push(copy text[done..done + size])
    done += size
    if is_page_break(text[done - 1]) { break }
  }

  (page, done)
}

// Returns how many characters go in the column that `text` begins with.
fn Format.column_size(self, text: [Character], partings: Partings) -> Int {
  require not text.is_empty()
  claim 1 <= result <= text.size and fits(text[..result], @rows)
  claim @ends_column(text, result, partings)

  // A break takes no cell, so it still fits after a full column.
  if text.first_items(@rows + 1).find_where(is_break) is some(at) {
    has_both = is_line_break(text[at]) and text.get(at + 1) is some(next) and is_page_break(next)
    return if has_both { at + 2 } else { at + 1 }
  }

  if text.size <= @rows { return text.size }
  for size in reverse 1..@rows + 1 {
    if parts_mark(text, size) and not partings.has(text.size - size) { continue }
    if @may_break(text, size) { return size }
  }

  @size_by_lists(text)
}

// Where the two lists alone would end a column whose paragraph runs on.
fn Format.size_by_lists(self, text: [Character]) -> Int {
  require @rows < text.size
  claim 1 <= result <= @rows and @ends_by_lists(text, result)

  for size in reverse 1..@rows + 1 {
    if @may_break(text, size) { return size }
  }

  @rows
}

// Whether the two lists let one column end, and the next begin, just before `text[at]`.
fn Format.may_break(self, text: [Character], at: Int) -> Bool {
  require 0 < at < text.size
  claim result == @allows_break(text, at)

  not is_listed(text[at - 1], @may_not_end) and not is_listed(text[at], @may_not_begin)
}

// Whether `text[at]` and the character before it are halves of one mark, such as …… or ――.
fn parts_mark(text: [Character], at: Int) -> Bool {
  require 0 < at < text.size
  claim result == is_inside_mark(text, at)

  (half, _) = text[at].bytes.decode_char(0) else return false
  half is '\u{2026}' | '\u{2025}' | '\u{2015}' | '\u{2014}'
    and text[at - 1].bytes.decode_char(0) is some((other, _))
    and other == half
}

// Whether the column begins or ends with a forbidden character, for want of any other way to set
// it.
pub fn Format.is_broken_by(self, column: [Character]) -> Bool {
  claim if column.size > 0 {
    count = cell_count(column)
    result
      == (count > 0
        and (begins_with_any(column[0], @may_not_begin)
          or begins_with_any(column[count - 1], @may_not_end)))
  }

  cells = cells_of(column)
  (cells.first() is some(first) and is_listed(first, @may_not_begin))
    or (cells.last() is some(last) and is_listed(last, @may_not_end))
}

// A character is known by its first code point, so that listing 。 covers its variant forms too.
fn is_listed(character: Str, list: Set<Char>) -> Bool {
  claim result == begins_with_any(character, list)

  character.bytes.decode_char(0) is some((base, _)) and list.has(base)
}

// The column without its breaks.
pub fn cells_of(column: [Character]) -> [Character] {
  var count = column.size
  if count > 0 and is_page_break(column[count - 1]) { count -= 1 }
  if count > 0 and is_line_break(column[count - 1]) { count -= 1 }
  column[..count]
}
