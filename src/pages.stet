// Reading a book's pages.
part of state

pub fn State.page_count(self, viewer: Viewer) -> Int { @pages.count_under(viewer.book) }

pub fn State.approved_count(self, viewer: Viewer) -> Int {
  @pages.all()
    .under(viewer.book)
    .map(row => row.value().review)
    .count(review => review is :approved(_))
}

pub fn State.page(self, viewer: Viewer, number: Int) -> PageRow {
  error.found(@pages.get((viewer.book, number)))
}

// The book's current text.
pub fn State.text(self, viewer: Viewer) -> Text {
  var text = ""
  for row in @pages.all().under(viewer.book) {
    for column in row.value().columns {
      for character in column { text.add(character) }
    }
  }

  text
}

// The offset in the text at which each page begins, and then the text's size.
fn State.page_starts(self, viewer: Viewer) -> List<Int> {
  var starts: List<Int> = [0], size = 0
  for row in @pages.all().under(viewer.book) {
    size += places.size_of(row.value().columns)
    starts.push(size)
  }

  starts
}

// The number of the page that has this offset.
fn page_at(starts: [Int], offset: Int) -> Int { starts.partition_point(start => start <= offset) }

fn State.place_of(self, viewer: Viewer, starts: [Int], offset: Int) -> Place {
  number = page_at(starts, offset)
  @pages.read((viewer.book, number), page => {
    places.place_in(number, page.columns, offset - starts[number - 1])
  }) else panic("the offset is in the text")
}

// `count` characters, beginning `offset` into a page. There are fewer if the book ends first.
fn State.excerpt(self, viewer: Viewer, number: Int, offset: Int, count: Int) -> List<Character> {
  var found = List<Character>(), position = 0
  for row in @pages.all().under(viewer.book).from((viewer.book, number)) {
    for column in row.value().columns {
      for character in column {
        if found.size == count { return found }
        if position >= offset { found.push(character) }
        position += 1
      }
    }
  }

  found
}

// A `corrected` page is one on which a pending correction begins. The queue passes over it, since
// it's likely to change.
pub type PageStatus = queued | claimed | corrected | approved

pub data PageSummary {
  number: Int,
  version: Int,
  status: PageStatus,
  reader: Text? = none,  // who holds it, or who approved it
  claimed_until: Moment? = none,
}

// Where each of a book's pages stands, in order.
pub fn State.overview(self, viewer: Viewer, now: Moment) -> List<PageSummary> {
  starts = @page_starts(viewer)
  corrected =
    Set.of(@pending.all().under(viewer.book).values().map(span => page_at(starts, span.start)))
  var summaries = List<PageSummary>()
  for row in @pages.all().under(viewer.book) {
    page = row.value()
    queued = PageSummary { number: row.key().1, version: page.version, status: :queued }
    summaries.push(match page.review {
      :approved(reader) => PageSummary { ..queued, status: :approved, reader }
      :claimed(held) if held.is_live(now) => PageSummary {
        ..queued,
        status: :claimed,
        reader: held.holder,
        claimed_until: held.until,
      }
      :claimed(_) | :unread => if corrected.has(queued.number) {
        PageSummary { ..queued, status: :corrected }
      } else {
        queued
      }
    })
  }

  summaries
}
