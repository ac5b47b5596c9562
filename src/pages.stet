// Reading a book's pages.
part of state

pub fn State.page_count(self, viewer: Viewer) -> Int { @pages.count_under(viewer.book) }

pub fn State.page(self, viewer: Viewer, number: Int) -> PageRow {
  error.found(@pages.get((viewer.book, number)))
}

// The book's current text.
pub fn State.text(self, viewer: Viewer) -> Text {
  var text = ""
  for row in @pages.all().under(viewer.book) {
    for column in row.value().columns {
      for character in column { text.add(character) }
    }
  }

  text
}
