// What has to be true of a saved book as a whole. Only claims use these.
part of state

// What a reader gets by asking for page 1, page 2 and so on, until there's no next one.
spec fn State.pages_of(self, book: Str) -> [Page] {
  opaque

  claim result.size <= max_pages

  @pages_from(book, 1)
}

spec fn State.pages_from(self, book: Str, number: Int) -> [Page] {
  require number >= 1
  decreases max_pages + 1 - number
  claim result.size <= max(0, max_pages + 1 - number)

  if number > max_pages { return [] }
  page = @pages.row((book, number)) else return []
  [page.columns] + @pages_from(book, number + 1)
}

spec fn State.text_of(self, book: Str) -> [Character] { layout.reading_of(@pages_of(book)) }

// These are saved as pages 1, 2 and so on, and the book has no others.
spec fn State.has_pages(self, book: Str, pages: [Page]) -> Bool {
  every number: Int {
    if 1 <= number <= pages.size {
      @pages.row((book, number))?.columns == pages[number - 1]
    } else {
      @pages.row((book, number)) is none
    }
  }
}

// No page is missing, or is where a reader wouldn't come to it.
spec fn State.is_in_order(self, book: Str) -> Bool { @has_pages(book, @pages_of(book)) }

// A walk over a book's `count` pages has given the first `done`, and has just the others left.
spec fn are_left(rows: SpecMap<(Text, Int), PageRow>, book: Str, done: Int, count: Int) -> Bool {
  0 <= done <= count
    and (done == count or rows.has((book, done + 1)))
    and every number: Int { rows.has((book, number)) == (done < number <= count) }
}

proof fn joins_in_turn(a: [Character], b: [Character]) {
  claim (a + b).join("") == a.join("") + b.join("")
}
