fn format_of(rows: Extent, columns: Extent) -> Format {
  Format { rows, columns, may_not_begin: Set.of(['。', '」']), may_not_end: Set.of(['「']) }
}

// The pages, with a | between columns.
fn set(text: Str, rows: Extent = 4, columns: Extent = 9) -> List<Text> {
  pages = format_of(rows, columns).lay_out(characters.split(text))
  pages.map(page => page.map(column => column.join("")).join("|"))
}

test "columns fill from the top, and pages from the right" {
  expect set("あいうえおかき", rows: 2, columns: 3) == ["あい|うえ|おか", "き"]
  expect set("あい", rows: 1, columns: 1) == ["あ", "い"]
  expect set("") == []
}

test "a line break ends a column, and takes no cell" {
  expect set("あ\nい") == ["あ\n|い"]
  expect set("あいうえ\r\nお\n") == ["あいうえ\r\n|お\n"]
  expect set("あ\n\nい") == ["あ\n|\n|い"]
}

test "a page break ends the column before it, and that column's page" {
  expect set("あ\u{c}い\u{c}") == ["あ\u{c}", "い\u{c}"]
  expect set("あいうえ\u{c}お", columns: 1) == ["あいうえ\u{c}", "お"]
  expect set("あいうえ\n\u{c}お", columns: 1) == ["あいうえ\n\u{c}", "お"]
  expect set("あ\n\n\u{c}\nい") == ["あ\n|\n\u{c}", "\n|い"]
  expect set("あいうえ。\u{c}") == ["あいう|え。\u{c}"]
}

test "a page break makes a blank page only at the start, or after another" {
  expect set("\u{c}あ\n\u{c}\u{c}") == ["\u{c}", "あ\n\u{c}", "\u{c}"]
}

test "a character that may not begin a column takes the one before it along" {
  expect set("あいうえ。お") == ["あいう|え。お"]
  expect set("あいうえ。」") == ["あいう|え。」"]
  expect set("あいうえ。\u{fe00}") == ["あいう|え。\u{fe00}"]
  expect set("あいうえ。", columns: 1) == ["あいう", "え。"]
}

test "a character that may not end a column moves to the next" {
  expect set("あいう「え」") == ["あいう|「え」"]
  expect set("あい「う」") == ["あい|「う」"]
}

test "a column with nowhere to break is filled" {
  expect set("あ」」」」」い") == ["あ」」」|」」い"]
  expect set("「「「「「あ") == ["「「「「|「あ"]
}

test "a column that begins or ends with a forbidden character is known" {
  format = format_of(4, 1)
  expect format.is_broken_by(
    characters.split(each("」あ", "あ「", "あ「\n", "あ「\u{c}", "あ「\n\u{c}"))
  )
  expect not format.is_broken_by(characters.split(each("「あ」", "\n", "\u{c}", "\n\u{c}")))
}

table Piece  | text: Str {
  letter     | "あ"
  opening    | "「"
  closing    | "」"
  line_break | "\n"
}

type Small = Int where 1 <= it <= 5

// This looks for the harm, and not at how breaks are chosen. A paragraph can be set cleanly if it
// has a good break in every stretch of `rows` characters.
test "a text that can be set cleanly is" (pieces: List<Piece>, rows: Small, columns: Small) {
  text = pieces.map(piece => piece.text).join("")
  for line in text.lines() {
    if line.starts_with("」") or line.ends_with("「") { return }
    var bound_together = 0, previous = 'あ'
    for character in line.chars {
      bound_together = if previous == '「' or character == '」' { bound_together + 1 } else { 1 }
      if bound_together > rows { return }
      previous = character
    }
  }

  for page in set(text, rows, columns) {
    for column in page.split('|') {
      expect not column.starts_with("」") and not column.trim().ends_with("「")
    }
  }
}

table Part | text: Str {
  letter   | "あ"
  opening  | "「"
  closing  | "」"
  leader   | "…"
  rule     | "―"
  ellipsis | "……"
  dash     | "――"
}

fn is_mark(before: Char, after: Char) -> Bool { before == after and "…―".contains("{after}") }

// This too looks for the harm. It tries every other place at which the column could have ended.
test "a mark is parted only for want of another place" (parts: List<Part>, rows: Small) {
  text = parts.map(part => part.text).join("")
  columns = set(text, rows, columns: 1)
  expect columns.join("") == text
  var rest = text.char_list()
  for column in columns {
    size = column.char_count()
    expect size <= rows
    if size < rest.size and is_mark(rest[size - 1], rest[size]) {
      for at in 1..=rows {
        expect is_mark(rest[at - 1], rest[at]) or rest[at - 1] == '「' or rest[at] == '」'
      }
    }

    rest = rest.split_off(size)
  }
}

test "a book's own partings set it as it was" (parts: List<Part>, rows: Small, allowed: u64) {
  (format, text) = (format_of(rows, 2), characters.split(parts.map(part => part.text).join("")))
  places =
    List.filled_by(text.size, left => left).filter(left => ((allowed >> (left % 64)) & 1) == 0)
  pages = format.lay_out(text, Set.of(places))
  expect format.lay_out(text, format.partings_in(text, pages)) == pages
}

type Chapters = List<List<Piece>> where it.size <= 4

test "each chapter is set as it would be alone" (chapters: Chapters, rows: Small, columns: Small) {
  texts = chapters.map(pieces => pieces.map(piece => piece.text).join("") + "\u{c}")
  expect set(texts.join(""), rows, columns) == texts.flat_map(text => set(text, rows, columns))
}
