// Converts between a cell's place on a page and its offset in the text.
import ./characters { Character }
import ./layout { Column, Page, reading_of, reading_of_page, start_of_column, start_of_page }

// All three count from 1. A line break is in the row after its column's last cell. So is a page
// break, or in the row after the line break if the column has both.
pub data Place { page: Int, column: Int, row: Int }

// How many characters a reader passes before this cell of a page, or none if it's empty.
pub spec fn offset_on(page: [Column], column: Int, row: Int) -> Int? {
  if 1 <= column <= page.size and 1 <= row <= page[column - 1].size {
    start_of_column(page, column - 1) + row - 1
  } else {
    none
  }
}

// The same, from the start of the book.
pub spec fn Place.offset(self, pages: [Page]) -> Int? {
  if not 1 <= @page <= pages.size { return none }
  within = try offset_on(pages[@page - 1], @column, @row)
  start_of_page(pages, @page - 1) + within
}

// A place's offset leads to the character that's in its cell.
pub proof fn offset_finds_the_cell(pages: [Page], place: Place) {
  claim if place.offset(pages) is some(offset) {
    reading_of(pages).get(offset) == pages[place.page - 1][place.column - 1][place.row - 1]
  }

  if place.offset(pages) is none { return }
  layout.column_is_excerpt(pages[place.page - 1], place.column - 1)
}

// No two cells have the same offset, so a place that's converted there and back is unchanged.
pub proof fn offsets_differ(pages: [Page], a: Place, b: Place) {
  claim if a.offset(pages) is not none and a.offset(pages) == b.offset(pages) { a == b }

  if a.offset(pages) is none or b.offset(pages) is none { return }
  is_in_reading_order(pages, a, b)
}

proof fn is_in_reading_order(pages: [Page], a: Place, b: Place) {
  require a.offset(pages) is not none, b.offset(pages) is not none
  claim if a.page < b.page or (a.page == b.page and a.column < b.column) {
    a.offset(pages) is some(earlier) and b.offset(pages) is some(later) and earlier < later
  }
}

pub fn size_of(columns: [Column]) -> Int {
  claim result == reading_of_page(columns).size

  columns.sum(column => column.size)
}

// How many of a page's characters come before this one. It's none if nothing is there.
pub fn offset_in(page: [Column], column: Int, row: Int) -> Int? {
  claim result == offset_on(page, column, row)

  if not 1 <= column <= page.size or not 1 <= row <= page[column - 1].size { return none }
  size_of(page[..column - 1]) + row - 1
}

// The place of the character that's `offset` characters into page `number`.
pub fn place_in(number: Int, page: [Column], offset: Int) -> Place {
  require offset >= 0
  claim result.page == number and offset_on(page, result.column, result.row) == offset

  var left = offset
  for index, column in page {
    invariant 0 <= left and left == offset - start_of_column(page, index)

    if left < column.size {
      return Place { page: number, column: index + 1, row: left + 1 }
    }

    left -= column.size
  }

  // Every character of the page was found above.
  prove offset >= reading_of_page(page).size
  panic("the offset is on the page")
}

// Up to `count` of a page's characters, from `offset` on.
pub fn excerpt_of(page: [Column], offset: Int, count: Int) -> List<Character> {
  require offset >= 0, count >= 0
  claim result == window(reading_of_page(page), offset, count)

  var found = List<Character>(), skip = offset
  for index, column in page {
    invariant skip == max(0, offset - start_of_column(page, index))

    // What's found so far is the excerpt of the columns so far.
    invariant found == window(reading_of_page(page[..index]), offset, count)

    skipped = min(skip, column.size)
    found.extend(column[skipped..].first_items(count - found.size))
    skip -= skipped
  }

  found
}

pub spec fn window(text: [Character], offset: Int, count: Int) -> [Character] {
  require offset >= 0, count >= 0

  text[min(offset, text.size)..min(offset + count, text.size)]
}
