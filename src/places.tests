test "each character has one place" {
  page: List<Column> = [["あ", "い", "\n"], ["\n"], ["う"]]
  (offset, column, row) = each((0, 1, 1), (1, 1, 2), (2, 1, 3), (3, 2, 1), (4, 3, 1))
  expect offset_in(page, column, row) == offset
  expect place_in(7, page, offset) == Place { page: 7, column, row }
}

test "an empty cell has no offset" {
  (column, row) = each((0, 1), (1, 0), (1, 2), (2, 1), (Int.min_value(), Int.max_value()))
  expect offset_in([["あ"]], column, row) is none
}
