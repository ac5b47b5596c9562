// What it means for a text to be set properly. Only claims use these, and they call none of the
// code that they judge.
part of layout

// What a reader gets by reading the pages in order.
pub spec fn reading_of(pages: [Page]) -> [Character] {
  pages.flat_map(page => reading_of_page(page))
}

pub spec fn reading_of_page(page: [Column]) -> [Character] { page.flat_map(column => column) }

// How many characters come before the page, or the column, that has this index.
pub spec fn start_of_page(pages: [Page], index: Int) -> Int {
  require 0 <= index <= pages.size

  reading_of(pages[..index]).size
}

pub spec fn start_of_column(page: [Column], index: Int) -> Int {
  require 0 <= index <= page.size

  reading_of_page(page[..index]).size
}

// Whether these pages are the text, set in this format.
pub spec fn Format.sets(self, text: [Character], pages: [Page], partings: Partings) -> Bool {
  reading_of(pages) == text and every i in 0..pages.size {
    start_of_page(pages, i) <= text.size
      and @begins_with_page(text[start_of_page(pages, i)..], pages[i], partings)
  }
}

// The same, except that any mark may be parted, as it is in some books that earlier builds saved.
pub spec fn Format.sets_but_for_marks(self, text: [Character], pages: [Page]) -> Bool {
  opaque

  any partings: Partings { @sets(text, pages, partings) }
}

// Whether one of these columns ends inside a mark, with `left` characters of the text still to
// come, though a new book's would end somewhere else.
pub spec fn Format.has_parting(self, text: [Character], pages: [Page], left: Int) -> Bool {
  any i in 0..pages.size {
    any j in 0..pages[i].size {
      @is_parting(
        text,
        start_of_page(pages, i) + start_of_column(pages[i], j),
        pages[i][j].size,
        left,
      )
    }
  }
}

spec fn Format.is_parting(self, text: [Character], start: Int, size: Int, left: Int) -> Bool {
  0 <= start
    and 0 < size < text.size - start
    and left == text.size - start - size
    and is_inside_mark(text[start..], size)
    and not @ends_column(text[start..], size, Set())
}

// These pages are the corrected text, and part a mark needlessly only where the old ones did.
pub spec fn parts_no_new_mark(
  format: Format,
  old_pages: [Page],
  accepted: Edit,
  pages: [Page],
) -> Bool {
  opaque

  any partings: Partings {
    format.sets(reading_of(pages), pages, partings) and every left: Int {
      if partings.has(left) { is_old_parting(format, old_pages, accepted, left) }
    }
  }
}

// Whether the old pages parted a mark at the place that `left` characters of the new text follow.
pub spec fn is_old_parting(format: Format, old_pages: [Page], accepted: Edit, left: Int) -> Bool {
  old_text = reading_of(old_pages)
  old_place(old_text.size, accepted, left) is some(was)
    and format.has_parting(old_text, old_pages, was)
}

// How many characters followed that place in the old text, which had `size`. It's none unless the
// edit kept the characters on both sides of it.
spec fn old_place(size: Int, accepted: Edit, left: Int) -> Int? {
  tail = size - accepted.span.end
  if left < tail { return left }
  ahead = left - tail - accepted.replacement.size
  if 0 < ahead < accepted.span.start { size - accepted.span.start + ahead } else { none }
}

// A page has all its columns, unless the text runs out or a page break ends it. No column follows a
// page break, and each ends where it should.
spec fn Format.begins_with_page(
  self,
  text: [Character],
  page: [Column],
  partings: Partings,
) -> Bool {
  1 <= page.size <= @columns
    and (page.size == @columns
      or reading_of_page(page).size == text.size
      or has_page_break(page[page.size - 1]))
    and (every i in 0..page.size - 1 { not has_page_break(page[i]) })
    and every i in 0..page.size {
      start_of_column(page, i) <= text.size
        and @ends_column(text[start_of_column(page, i)..], page[i].size, partings)
    }
}

// Whether the column that `text` begins with should have `size` characters. It takes the rest of
// its paragraph if that fits, along with a page break that follows its line break. Otherwise it
// ends at the last clean break, or by the two lists alone if there's none.
spec fn Format.ends_column(self, text: [Character], size: Int, partings: Partings) -> Bool {
  if not 1 <= size <= text.size or not fits(text[..size], @rows) { return false }
  if size == text.size or ends_page(text[size - 1]) { return true }
  if ends_line(text[size - 1]) { return not ends_page(text[size]) }
  @rows < text.size
    and (every i in 0..=@rows { takes_cell(text[i]) })
    and if any at in 1..=@rows { @is_clean_break(text, at, partings) } {
      @is_clean_break(text, size, partings)
        and every later in size + 1..=@rows { not @is_clean_break(text, later, partings) }
    } else {
      @ends_by_lists(text, size)
    }
}

// It ends at the last break that the two lists allow, or is filled if they allow none.
spec fn Format.ends_by_lists(self, text: [Character], size: Int) -> Bool {
  require 1 <= size <= @rows < text.size

  (every later in size + 1..=@rows { not @allows_break(text, later) })
    and (@allows_break(text, size)
      or (size == @rows and every earlier in 1..size { not @allows_break(text, earlier) }))
}

// A column has something in it, and no more than its cells, a line break and then a page break.
spec fn fits(column: [Character], rows: Int) -> Bool {
  column.size >= 1
    and cell_count(column) <= rows
    and every i in 0..cell_count(column) { takes_cell(column[i]) }
}

// How many characters come before the line break, the page break or the two that end a column.
spec fn cell_count(column: [Character]) -> Int {
  size = if has_page_break(column) { column.size - 1 } else { column.size }
  if size > 0 and ends_line(column[size - 1]) { size - 1 } else { size }
}

spec fn has_page_break(column: [Character]) -> Bool {
  column.size > 0 and ends_page(column[column.size - 1])
}

spec fn takes_cell(character: [u8]) -> Bool {
  not ends_line(character) and not ends_page(character)
}

// A form feed.
spec fn ends_page(character: [u8]) -> Bool { character == [12] }

// LF, or CR LF.
spec fn ends_line(character: [u8]) -> Bool { character == [10] or character == [13, 10] }

// Whether the two lists let a column end just before `text[at]`.
spec fn Format.allows_break(self, text: [Character], at: Int) -> Bool {
  require 0 < at < text.size

  not begins_with_any(text[at - 1], @may_not_end) and not begins_with_any(text[at], @may_not_begin)
}

// The two lists allow it, and it parts no mark unless it's one of `partings`.
spec fn Format.is_clean_break(self, text: [Character], at: Int, partings: Partings) -> Bool {
  require 0 < at < text.size

  @allows_break(text, at) and (not is_inside_mark(text, at) or partings.has(text.size - at))
}

// Whether it's between two of the same of …, ‥, ― and —.
spec fn is_inside_mark(text: [Character], at: Int) -> Bool {
  require 0 < at < text.size

  utf8_chars(text[at - 1]).first() is some(first)
    and utf8_chars(text[at]).first() == first
    and (first == 0x2026 or first == 0x2025 or first == 0x2015 or first == 0x2014)
}

spec fn begins_with_any(character: [u8], list: Set<Char>) -> Bool {
  utf8_chars(character).first() is some(first) and any listed in list { Int(listed) == first }
}

// A column ends in the middle of …… or ―― only if each place that the lists allow is inside a mark.
pub proof fn Format.parts_only_if_forced(self, text: [Character], size: Int, other: Int) {
  require 0 < size < text.size, @ends_column(text, size, Set())
  require text[size - 1] == text[size], text[size] == "…" or text[size] == "―"
  require 1 <= other <= @rows
  claim other < text.size and (is_inside_mark(text, other) or not @allows_break(text, other))
}

// `sets` leaves nothing open: there's only one way to set a run of characters.
pub proof fn Format.has_one_layout(
  self,
  text: [Character],
  a: [Page],
  b: [Page],
  partings: Partings,
) {
  require @sets(text, a, partings), @sets(text, b, partings)
  claim a == b

  @pages_agree(text, a, b, min(a.size, b.size), partings)

  // If one had more pages, its next would have no text to hold.
  if a.size < b.size { prove start_of_page(b, a.size) == text.size }
  if b.size < a.size { prove start_of_page(a, b.size) == text.size }
}

proof fn Format.pages_agree(
  self,
  text: [Character],
  a: [Page],
  b: [Page],
  count: Int,
  partings: Partings,
) {
  require @sets(text, a, partings), @sets(text, b, partings), 0 <= count <= min(a.size, b.size)
  claim a[..count] == b[..count]
  decreases count

  if count == 0 { return }
  last = count - 1
  @pages_agree(text, a, b, last, partings)
  page_is_excerpt(a, last)
  page_is_excerpt(b, last)
  @has_one_page(text[start_of_page(a, last)..], a[last], b[last], partings)
}

proof fn Format.has_one_page(
  self,
  text: [Character],
  a: [Column],
  b: [Column],
  partings: Partings,
) {
  require @begins_with_page(text, a, partings), @begins_with_page(text, b, partings)
  require reading_of_page(a).is_prefix_of(text), reading_of_page(b).is_prefix_of(text)
  claim a == b

  @columns_agree(text, a, b, min(a.size, b.size), partings)
  if a.size < b.size { prove start_of_column(b, a.size) == text.size }
  if b.size < a.size { prove start_of_column(a, b.size) == text.size }
}

proof fn Format.columns_agree(
  self,
  text: [Character],
  a: [Column],
  b: [Column],
  count: Int,
  partings: Partings,
) {
  require @begins_with_page(text, a, partings), @begins_with_page(text, b, partings)
  require reading_of_page(a).is_prefix_of(text), reading_of_page(b).is_prefix_of(text)
  require 0 <= count <= min(a.size, b.size)
  claim a[..count] == b[..count]
  decreases count

  if count == 0 { return }
  last = count - 1
  @columns_agree(text, a, b, last, partings)
  column_is_excerpt(a, last)
  column_is_excerpt(b, last)
  @has_one_end(text[start_of_column(a, last)..], a[last].size, b[last].size, partings)
}

proof fn Format.has_one_end(self, text: [Character], a: Int, b: Int, partings: Partings) {
  require @ends_column(text, a, partings), @ends_column(text, b, partings)
  claim a == b
}

// A page has the run of the text that begins at its start, and so has a column.
pub proof fn page_is_excerpt(pages: [Page], index: Int) {
  require 0 <= index < pages.size
  claim reading_of(pages)
    == reading_of(pages[..index]) + reading_of_page(pages[index]) + reading_of(pages[index + 1..])
  claim start_of_page(pages, index + 1)
    == start_of_page(pages, index) + reading_of_page(pages[index]).size
}

pub proof fn column_is_excerpt(page: [Column], index: Int) {
  require 0 <= index < page.size
  claim reading_of_page(page)
    == reading_of_page(page[..index]) + page[index] + reading_of_page(page[index + 1..])
  claim start_of_column(page, index + 1) == start_of_column(page, index) + page[index].size
}

pub proof fn joins_in_turn(a: [Character], b: [Character]) {
  claim (a + b).join("") == a.join("") + b.join("")
}
