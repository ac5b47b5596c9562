// Converts between a cell's place on a page and its offset in the text.
import ./layout { Column }

// All three count from 1. A line break is in the row after its column's last cell.
pub data Place { page: Int, column: Int, row: Int }

pub fn size_of(columns: [Column]) -> Int { columns.sum(column => column.size) }

// How many of a page's characters come before this one. It's none if nothing is there.
pub fn offset_in(page: [Column], column: Int, row: Int) -> Int? {
  if not 1 <= column <= page.size or not 1 <= row <= page[column - 1].size { return none }
  size_of(page[..column - 1]) + row - 1
}

// The place of the character that's `offset` characters into page `number`.
pub fn place_in(number: Int, page: [Column], offset: Int) -> Place {
  var left = offset
  for index, column in page {
    if left < column.size {
      return Place { page: number, column: index + 1, row: left + 1 }
    }

    left -= column.size
  }

  panic("the offset is on the page")
}
