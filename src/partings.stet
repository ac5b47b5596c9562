// Finding where an old book's marks are parted, and following those places through a correction.
// A new book has none. mending.stet decides which of them stay.
part of layout

// Places inside marks at which a column may end all the same, because an earlier build ended one
// there. Each is given by how many characters are `left` after it, which is the same in any tail of
// the text.
pub type Partings = Set<Int>

// What a corrected text inherits from pages that parted marks.
pub data OldMarks {
  partings: Partings,
  untouched_columns: Set<Span>,  // those that end at a parting, and that the correction left alone
}

pub fn Format.old_marks_after(
  self,
  old_text: [Character],
  old_pages: [Page],
  accepted: Edit,
) -> OldMarks {
  require accepted.span.end <= old_text.size
  proved require old_text == reading_of(old_pages)
  claim if @sets(old_text, old_pages, Set()) { result.partings.is_empty() }
  claim every left: Int {
    result.partings.has(left) == is_old_parting(self, old_pages, accepted, left)
  }

  old_partings = @partings_in(old_text, old_pages)
  OldMarks {
    partings: partings_after(old_partings, old_text.size, accepted),
    untouched_columns: untouched_columns_after(old_pages, old_partings, old_text.size, accepted),
  }
}

// Where these pages of `text` part a mark, though the column had another place to end.
fn Format.partings_in(self, text: [Character], pages: [Page]) -> Partings {
  claim if @sets(text, pages, Set()) { result.is_empty() }
  claim every left: Int { result.has(left) == @has_parting(text, pages, left) }

  var partings = Set<Int>(), done = 0
  for index, page in pages {
    invariant done == start_of_page(pages, index)
    invariant every left: Int {
      partings.has(left) == @has_parting(text, pages[..index], left)
    }

    for at, column in page {
      invariant done == start_of_page(pages, index) + start_of_column(page, at)
      invariant if @sets(text, pages, Set()) { partings.is_empty() }
      invariant every left: Int {
        partings.has(left)
          == (@has_parting(text, pages[..index], left) or any j in 0..at {
            @is_parting(
              text,
              start_of_page(pages, index) + start_of_column(page, j),
              page[j].size,
              left,
            )
          })
      }

      if @parts_needlessly(text[done..], column.size) {
        partings.add(text.size - done - column.size)
      }

      done += column.size
    }
  }

  partings
}

fn Format.parts_needlessly(self, text: [Character], size: Int) -> Bool {
  claim result
    == (0 < size < text.size and is_inside_mark(text, size) and not @ends_column(text, size, Set()))

  size < text.size and parts_mark(text, size) and @column_size(text, Set()) != size
}

// Where the partings of a text of `size` characters are once `accepted` has been made. One is left
// out if the edit replaces the character on either side of it.
fn partings_after(partings: Partings, size: Int, accepted: Edit) -> Partings {
  require accepted.span.end <= size
  claim if partings.is_empty() { result.is_empty() }
  claim every left: Int {
    result.has(left) == (old_place(size, accepted, left) is some(was) and partings.has(was))
  }

  new_size = size + accepted.replacement.size - (accepted.span.end - accepted.span.start)
  var moved = Set<Int>()
  for left in partings {
    invariant every place: Int {
      moved.has(place)
        == (old_place(size, accepted, place) is some(was)
          and partings.has(was)
          and not _rest.has(was))
    }

    halves = Span { start: size - left - 1, end: size - left + 1 }
    if halves.after(accepted) is some(span) { moved.add(new_size - span.start - 1) }
  }

  moved
}

// The columns that end at one of `partings` and that the edit doesn't touch, as they lie once it's
// been made. `size` is that of the old text.
fn untouched_columns_after(
  old_pages: [Page],
  partings: Partings,
  size: Int,
  accepted: Edit,
) -> Set<Span> {
  var found = Set<Span>(), start = 0
  for page in old_pages {
    for column in page {
      end = start + column.size
      if partings.has(size - end) and Span { start, end }.after(accepted) is some(span) {
        found.add(span)
      }

      start = end
    }
  }

  found
}

// Leaves out each of `partings` that would make a column shorter than a new book's, as one does in
// a run of one mark that's longer than a column. Any of `untouched_columns` may stay short.
pub fn Format.partings_if_filled(
  self,
  text: [Character],
  take partings: Partings,
  untouched_columns: Set<Span>,
) -> Partings {
  claim (old partings).has_all(result)

  var start = 0
  while start < text.size {
    end = start + @column_size(text[start..], partings)
    if partings.has(text.size - end)
        and end - start < @column_size(text[start..], Set())
        and not untouched_columns.has(Span { start, end }) {
      _ = partings.swap_remove(text.size - end)
    } else {
      start = end
    }
  }

  partings
}

// Those of `partings` that are within the pages with these numbers, or at either end of one.
pub fn partings_on(pages: [Page], numbers: Set<Int>, partings: Partings) -> Partings {
  claim partings.has_all(result)
  claim if numbers.is_empty() { result.is_empty() }

  var found = Set<Int>(), left = 0
  for index, page in reverse pages {
    is_wanted = numbers.has(index + 1)
    for column in reverse page {
      for edge in [left, left + column.size] {
        if is_wanted and partings.has(edge) { found.add(edge) }
      }

      left += column.size
    }
  }

  found
}
