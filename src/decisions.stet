// Accepting and rejecting corrections.
part of state

// What accepting a correction did. `changed_pages` includes any new ones.
pub data Reflow is Json {
  revision: Int,
  pages: Int,
  changed_pages: List<Int>,
  moved_pages: List<Move>,
  conflicts: List<Text>,
}

// Makes the correction, flows the text again, and moves the other pending corrections along.
pub fn State.accept(edit self, tx: Tx, book: Str, id: Str) -> Reflow {
  claim if succeeds and (old self).is_sound(book) {
    @is_sound(book) and any accepted: Edit { was_accepted(old self, self, book, id, accepted) }
  }

  // It's refused only if it isn't theirs to accept, or the book would be empty or too large.
  claim if fails and (old self).is_sound(book) {
    old @team.row((book, tx.user_id))?.role != :editor
      or old @pending.row((book, id)) is none
      or any wanted: Edit {
        (old self).asks_for(book, id, wanted) and (old self).cannot_take(book, wanted)
      }
  }

  // The reply names just the pages that changed or moved, and the corrections that now conflict.
  claim if succeeds and (old self).is_sound(book) {
    pages = @pages_of(book)
    result.pages == pages.size
      and are_changes((old self).pages_of(book), pages, result.changed_pages)
      and are_moves((old self).pages_of(book), pages, result.moved_pages)
  }

  claim if succeeds {
    every other: Text {
      result.conflicts.has(other)
        == (other != id and old @pending.has((book, other)) and not @pending.has((book, other)))
    }
  }

  spec before = self
  viewer = @editor(tx, book)
  span = @pending_span(viewer, id)
  wording = @corrections.get((book, id))?.wording else panic("a pending correction has its wording")
  accepted = Edit { span, replacement: characters.split(wording.replacement) }

  old_pages = @all_pages(book)
  text = layout.text_of(old_pages)
  prove if before.is_sound(book) { before.asks_for(book, id, accepted) }

  // The test below can only fail on a book that wasn't sound.
  prove if before.is_sound(book) { text[span.start..span.end].join("") == wording.original }
  if text[span.start..span.end].join("") != wording.original {
    panic("a pending correction stays on the characters that it quotes")
  }

  var revised = @book(viewer)
  revised.revision += 1
  pages = @set_again(book, revised.format, old_pages, text, accepted)
  @books.put(book, revised)
  fates = pairing.fates(old_pages, pages)
  @replace_pages(book, old_pages, pages, fates, revised.revision)
  @settle(book, id, :accepted)
  conflicts = @move_pending(book, accepted)
  proof if before.is_sound(book) {
    @reads_as(book, pages)
    prove was_accepted(before, self, book, id, accepted)
    prove every other: Text { @is_attached(book, other, @text_of(book)) } by {
      if other != id {
        follower_is_attached(before, self, book, other, before.text_of(book), accepted)
      }
    }
  }

  Reflow {
    revision: revised.revision,
    pages: pages.size,
    changed_pages: changes_in(fates),
    moved_pages: moves_in(fates),
    conflicts,
  }
}

pub fn State.reject(edit self, tx: Tx, book: Str, id: Str) {
  claim if succeeds { was_settled(old self, self, (book, id), :rejected) }
  claim every key: (Text, Text) { key == (book, id) or is_untouched(old self, self, key) }

  _ = @pending_span(@editor(tx, book), id)
  @settle(book, id, :rejected)
}

fn State.pending_span(self, viewer: Viewer, id: Str) -> Span {
  if not @corrections.has((viewer.book, id)) { fail error.not_found() }
  @pending.get((viewer.book, id))
    else fail error.conflict("That correction is no longer pending.", code: "not_pending")
}

fn State.settle(edit self, book: Str, id: Str, status: CorrectionStatus) {
  require status != :pending

  @pending.remove((book, id))
  var correction = @corrections.get((book, id)) else panic("a pending correction has its wording")
  correction.status = status
  @corrections.put((book, id), correction)
}

// Returns the ids of the corrections that conflict with `accepted`.
fn State.move_pending(edit self, book: Str, accepted: Edit) -> List<Text> {
  claim every id: Text { has_followed(old self, self, (book, id), accepted) }
  claim every key: (Text, Text) { key.0 == book or is_untouched(old self, self, key) }
  claim every id: Text {
    result.has(id) == (old @pending.has((book, id)) and not @pending.has((book, id)))
  }

  // A span that moves keeps its length.
  claim every key: (Text, Text) {
    if old @pending.row(key) is some(was) and @pending.row(key) is some(now) {
      now.end - now.start == was.end - was.start
    }
  }

  var conflicts = List<Text>()
  keys = @pending.keys_in(:under(book))
  for done, key in keys {
    invariant every i in 0..done { has_followed(old self, self, keys[i], accepted) }
    invariant every i in done..keys.size { is_untouched(old self, self, keys[i]) }
    invariant every other: (Text, Text) {
      if other.0 != book or old @pending.row(other) is none { is_untouched(old self, self, other) }
    }

    span = @pending.get(key) else panic("no key comes twice")
    if span.after(accepted) is some(moved) {
      if moved != span { @pending.put(key, moved) }
    } else {
      @settle(book, key.1, :conflict)
      conflicts.push(key.1)
    }
  }

  conflicts
}
