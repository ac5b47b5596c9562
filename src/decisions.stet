// Accepting and rejecting corrections.
part of state

// What accepting a correction did. `changed_pages` includes any new ones.
pub data Reflow is Json {
  revision: Int,
  pages: Int,
  changed_pages: List<Int>,
  conflicts: List<Text>,
}

pub fn State.reject(edit self, tx: Tx, book: Str, id: Str) {
  _ = @pending_span(@editor(tx, book), id)
  @settle(book, id, :rejected)
}

// Makes the correction, flows the text again, and moves the other pending corrections along.
pub fn State.accept(edit self, tx: Tx, book: Str, id: Str) -> Reflow {
  viewer = @editor(tx, book)
  span = @pending_span(viewer, id)
  wording = @corrections.get((book, id))?.wording else panic("a pending correction has its wording")
  replacement = characters.split(wording.replacement) catch _ {
    panic("it was split when it was sent")
  }

  accepted = Edit { span, replacement }

  text = layout.text_of(@pages.all().under(book).map(row => row.value().columns))
  if text[span.start..span.end].join("") != wording.original {
    panic("a pending correction stays on the characters that it quotes")
  }

  var revised = @book(viewer)
  revised.revision += 1
  pages = typeset(revised.format, accepted.apply(text))
  @books.put(book, revised)
  changed_pages = @replace_pages(book, pages, revised.revision)
  @settle(book, id, :accepted)
  conflicts = @move_pending(book, accepted)
  Reflow { revision: revised.revision, pages: pages.size, changed_pages, conflicts }
}

fn State.pending_span(self, viewer: Viewer, id: Str) -> Span {
  if not @corrections.has((viewer.book, id)) { fail error.not_found() }
  @pending.get((viewer.book, id))
    else fail error.conflict("That correction is no longer pending.", code: "not_pending")
}

fn State.settle(edit self, book: Str, id: Str, status: CorrectionStatus) {
  require status != :pending

  @pending.remove((book, id))
  var correction = @corrections.get((book, id)) else panic("a pending correction has its wording")
  correction.status = status
  @corrections.put((book, id), correction)
}

// Saves the pages that differ from the book's old ones, and returns their numbers.
fn State.replace_pages(edit self, book: Str, pages: [Page], version: Int) -> List<Int> {
  claim every index in 0..pages.size { @pages.row((book, index + 1))?.columns == pages[index] }
  claim every number: Int {
    if number > pages.size { @pages.row((book, number)) is none }
  }

  var changed = List<Int>()
  for index, columns in pages {
    invariant every done in 0..index { @pages.row((book, done + 1))?.columns == pages[done] }

    key = (book, index + 1)
    if @pages.read(key, page => page.columns == columns) == true { continue }

    // Whoever is reading the page keeps it, but has to read its new version.
    review = @pages.read(key, page => page.review)
    @pages.put(key, PageRow {
      columns,
      version,
      review: if review is some(:claimed(held)) { :claimed(held) } else { :unread },
    })

    changed.push(index + 1)
  }

  for key in @pages.keys_in(:under(book)) {
    if key.1 > pages.size { @pages.remove(key) }
  }

  changed
}

// Returns the ids of the corrections that conflict with `accepted`.
fn State.move_pending(edit self, book: Str, accepted: Edit) -> List<Text> {
  claim every id: Text { has_followed(old self, self, (book, id), accepted) }

  var conflicts = List<Text>()
  keys = @pending.keys_in(:under(book))
  for done, key in keys {
    invariant every i in 0..done { has_followed(old self, self, keys[i], accepted) }
    invariant every i in done..keys.size { @pending.row(keys[i]) == old @pending.row(keys[i]) }

    span = @pending.get(key) else panic("no key comes twice")
    if span.after(accepted) is some(moved) {
      if moved != span { @pending.put(key, moved) }
    } else {
      @settle(book, key.1, :conflict)
      conflicts.push(key.1)
    }
  }

  conflicts
}

// If this correction was pending, it has moved with its characters, or else is now a conflict.
spec fn has_followed(before: State, after: State, key: (Text, Text), accepted: Edit) -> Bool {
  span = before.pending.row(key) else return true
  moved = span.after(accepted)
  after.pending.row(key) == moved
    and (moved is not none or after.corrections.row(key)?.status == :conflict)
}
