// Reading a book's pages.
part of state

pub fn State.page_count(self, viewer: Viewer) -> Int { @pages.count_under(viewer.book) }

pub fn State.page(self, viewer: Viewer, number: Int) -> PageRow {
  error.found(@pages.get((viewer.book, number)))
}

// The book's current text.
pub fn State.text(self, viewer: Viewer) -> Text {
  var text = ""
  for row in @pages.all().under(viewer.book) {
    for column in row.value().columns {
      for character in column { text.add(character) }
    }
  }

  text
}

pub type PageStatus = queued | claimed | approved

pub data PageSummary {
  number: Int,
  version: Int,
  status: PageStatus,
  reader: Text? = none,  // who holds it, or who approved it
  claimed_until: Moment? = none,
}

// Where each of a book's pages stands, in order.
pub fn State.overview(self, viewer: Viewer, now: Moment) -> List<PageSummary> {
  var summaries = List<PageSummary>()
  for row in @pages.all().under(viewer.book) {
    page = row.value()
    queued = PageSummary { number: row.key().1, version: page.version, status: :queued }
    summaries.push(match page.review {
      :approved(reader) => PageSummary { ..queued, status: :approved, reader }
      :claimed(held) if held.is_live(now) => PageSummary {
        ..queued,
        status: :claimed,
        reader: held.holder,
        claimed_until: held.until,
      }
      :claimed(_) | :unread => queued
    })
  }

  summaries
}
