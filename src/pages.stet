// Reading a book's pages.
part of state

pub fn State.page_count(self, viewer: Viewer) -> Int { @pages.count_under(viewer.book) }

pub fn State.approved_count(self, viewer: Viewer) -> Int {
  @pages.all()
    .under(viewer.book)
    .map(row => row.value().review)
    .count(review => review is :approved(_))
}

pub fn State.page(self, viewer: Viewer, number: Int) -> PageRow {
  error.found(@pages.get((viewer.book, number)))
}

fn State.review_of(self, book: Str, number: Int) -> Review {
  @pages.read((book, number), page => page.review) else panic("the page is saved")
}

fn State.all_pages(self, book: Str) -> List<Page> {
  spec pages = @pages_of(book)
  claim if @is_in_order(book) { result == pages }
  claim @has_pages(book, result)

  var found = List<Page>()
  for row in @pages.all().under(book) {
    invariant every number: Int {
      if 1 <= number <= found.size {
        @pages.row((book, number))?.columns == found[number - 1]
          and not _rest.rows_left().has((book, number))
      } else {
        _rest.rows_left().has((book, number)) == @pages.has((book, number))
      }
    }

    invariant if @is_in_order(book) {
      are_left(_rest.rows_left(), book, found.size, pages.size) and found == pages[..found.size]
    }

    prove if @is_in_order(book) { row.key().1 == found.size + 1 }
    prove if @is_in_order(book) { row.value().columns == pages[found.size] }
    if row.key().1 != found.size + 1 { panic("a book's pages are numbered from 1") }
    found.push(row.value().columns)
  }

  found
}

// The book's current text.
pub fn State.text(self, viewer: Viewer) -> Text {
  spec pages = @pages_of(viewer.book)
  claim if @is_in_order(viewer.book) { result == @text_of(viewer.book).join("") }

  var text = ""
  spec var done = 0
  for row in @pages.all().under(viewer.book) {
    invariant if @is_in_order(viewer.book) {
      are_left(_rest.rows_left(), viewer.book, done, pages.size)
        and text == reading_of(pages[..done]).join("")
    }

    prove if @is_in_order(viewer.book) {
      row.key().1 == done + 1 and row.value().columns == pages[done]
    }

    layout.write_page(edit text, row.value().columns)
    proof if @is_in_order(viewer.book) {
      layout.joins_in_turn(reading_of(pages[..done]), reading_of_page(pages[done]))
    }

    spec done += 1
  }

  prove if @is_in_order(viewer.book) { done == pages.size }
  prove if @is_in_order(viewer.book) { pages[..done] == pages }
  text
}

// The offset in the text at which each page begins, and then the text's size.
fn State.page_starts(self, viewer: Viewer) -> List<Int> {
  spec pages = @pages_of(viewer.book)
  claim if @is_in_order(viewer.book) { are_starts_of(pages, result) }

  var starts: List<Int> = [0], size = 0
  for row in @pages.all().under(viewer.book) {
    invariant if @is_in_order(viewer.book) {
      are_left(_rest.rows_left(), viewer.book, starts.size - 1, pages.size)
        and size == starts[starts.size - 1]
        and every i in 0..starts.size { starts[i] == start_of_page(pages, i) }
    }

    prove if @is_in_order(viewer.book) { row.key().1 == starts.size }
    prove if @is_in_order(viewer.book) { row.value().columns == pages[starts.size - 1] }
    size += places.size_of(row.value().columns)
    starts.push(size)
  }

  starts
}

spec fn are_starts_of(pages: [Page], starts: [Int]) -> Bool {
  starts.size == pages.size + 1
    and every i in 0..starts.size { starts[i] == start_of_page(pages, i) }
}

// The number of the page that has this offset.
fn page_at(starts: [Int], offset: Int) -> Int { starts.partition_point(start => start <= offset) }

fn State.place_of(self, viewer: Viewer, starts: [Int], offset: Int) -> Place {
  spec pages = @pages_of(viewer.book)
  claim if @is_in_order(viewer.book) and are_starts_of(pages, starts) {
    result.offset(pages) == offset
  }

  number = page_at(starts, offset)
  @pages.read((viewer.book, number), page => {
    places.place_in(number, page.columns, offset - starts[number - 1])
  }) else panic("the offset is in the text")
}

// `count` characters, beginning `offset` into a page. There are fewer if the book ends first.
fn State.excerpt(self, viewer: Viewer, number: Int, offset: Int, count: Int) -> List<Character> {
  require offset >= 0, count >= 0
  spec pages = @pages_of(viewer.book)
  spec is_known = @is_in_order(viewer.book)
    and 1 <= number <= pages.size
    and offset <= reading_of_page(pages[number - 1]).size
  claim if is_known {
    result == places.window(reading_of(pages[number - 1..]), offset, count)
  }

  var found = List<Character>(), skip = offset
  spec var done = number - 1
  for row in @pages.all().under(viewer.book).from((viewer.book, number)) {
    invariant found.size <= count and skip >= 0
    invariant if is_known {
      are_left(_rest.rows_left(), viewer.book, done, pages.size)
        and ((skip == 0 and done >= number) or (skip == offset and done == number - 1))
        and skip <= reading_of(pages[done..]).size
        and offset <= reading_of(pages[number - 1..]).size
        and found + reading_of(pages[done..])[skip..] == reading_of(pages[number - 1..])[offset..]
    }

    prove if is_known {
      row.key().1 == done + 1 and row.value().columns == pages[done]
    }

    prove if is_known {
      reading_of(pages[done..]) == reading_of_page(pages[done]) + reading_of(pages[done + 1..])
    }

    found += places.excerpt_of(row.value().columns, skip, count - found.size)
    if found.size == count { break }
    skip = 0
    spec done += 1
  }

  found
}

// A `corrected` page is one on which a pending correction begins. The queue passes over it, since
// it's likely to change.
pub type PageStatus = queued | claimed | corrected | approved

pub data PageSummary {
  number: Int,
  version: Int,
  status: PageStatus,
  reader: Text? = none,  // who holds it, or who approved it
  claimed_until: Moment? = none,
}

// Where each of a book's pages stands, in order.
pub fn State.overview(self, viewer: Viewer, now: Moment) -> List<PageSummary> {
  starts = @page_starts(viewer)
  corrected =
    Set.of(@pending.all().under(viewer.book).values().map(span => page_at(starts, span.start)))
  var summaries = List<PageSummary>()
  for row in @pages.all().under(viewer.book) {
    page = row.value()
    queued = PageSummary { number: row.key().1, version: page.version, status: :queued }
    summaries.push(match page.review {
      :approved(reader) => PageSummary { ..queued, status: :approved, reader }
      :claimed(held) if held.is_live(now) => PageSummary {
        ..queued,
        status: :claimed,
        reader: held.holder,
        claimed_until: held.until,
      }
      :claimed(_) | :unread => if corrected.has(queued.number) {
        PageSummary { ..queued, status: :corrected }
      } else {
        queued
      }
    })
  }

  summaries
}
