// Carrying on with a book in which an earlier build parted marks, such as …… or ――. Mending them
// all at once would reopen pages that no correction has disturbed.
part of state

// Sets a book's corrected text. It mends parted marks where that reopens no page that's approved or
// held, and doesn't make the book too large.
fn State.set_again(
  self,
  book: Str,
  format: Format,
  old_pages: [Page],
  take old_text: List<Character>,
  accepted: Edit,
) -> List<Page> {
  require accepted.span.end <= old_text.size
  proved require old_text == reading_of(old_pages)
  spec corrected = accepted.outcome(old old_text)
  spec kept_marks = format.sets(old old_text, old_pages, Set())
  claim if succeeds {
    reading_of(result) == corrected
      and format.sets_but_for_marks(corrected, result)
      and 1 <= result.size <= max_pages
  }

  claim if succeeds and kept_marks { format.sets(corrected, result, Set()) }
  claim if succeeds { parts_no_new_mark(format, old_pages, accepted, result) }
  claim if fails { cannot_be_set(format, old_pages, accepted) }

  // With no review to keep, it takes any text that would be taken as a new book.
  claim if fails and @is_unread(book) { is_out_of_bounds(format, corrected, Set()) }

  old_partings = format.partings_in(old_text, old_pages)
  partings = partings_after(old_partings, old_text.size, accepted)
  left_alone = columns_left_alone(old_pages, old_partings, old_text.size, accepted)
  text = accepted.apply(old_text)
  if partings.is_empty() { return set_pages(format, text) }
  check_length(text)

  // This shows what the correction disturbs by itself. If it moves a long dash to the top of a
  // column, that column may end at the dash's old break or be filled, and either may disturb less.
  var unmended = @draft(book, format, old_pages, text, partings)
  if_filled = format.partings_if_filled(text, partings, left_alone)
  if if_filled.size < partings.size {
    filled = @draft(book, format, old_pages, text, if_filled)
    if filled.merit() > unmended.merit() { unmended = filled }
  }

  if unmended.mend(format, old_pages, text) is some(mended) { return mended }
  prove if unmended.partings.is_empty() { format.sets(text, unmended.pages, Set()) }
  if unmended.pages.size > max_pages { fail too_large() }
  unmended.pages
}

// One way to set a corrected text. Each map gives new page numbers by old ones.
data Draft {
  partings: Partings,
  pages: List<Page>,
  undisturbed: Map<Int, Int>,
  reviewed: Map<Int, Int>,  // those of them that are approved or held
}

fn State.draft(
  self,
  book: Str,
  format: Format,
  old_pages: [Page],
  text: [Character],
  partings: Partings,
) -> Draft {
  claim identical(result.partings, partings) and format.sets(text, result.pages, partings)
  claim if @is_unread(book) { result.reviewed.is_empty() }

  pages = format.lay_out(text, partings)
  undisturbed = survivors(old_pages, pages)
  reviewed = undisturbed.filter((from, _) => {
    @pages.read((book, from), page => page.review != :unread) else panic("an old page is saved")
  })

  Draft { partings, pages, undisturbed, reviewed }
}

// The better of two drafts is one that fits, then one that keeps more reviews, and then more pages.
fn Draft.merit(self) -> (Bool, Int, Int) {
  (@pages.size <= max_pages, @reviewed.size, @undisturbed.size)
}

// The pages with some of this draft's marks mended, if they fit and keep all of its reviews.
fn Draft.mend(self, format: Format, old_pages: [Page], text: [Character]) -> List<Page>? {
  claim if result is some(pages) {
    pages.size <= max_pages
      and any left: Partings { format.sets(text, pages, left) and @partings.has_all(left) }
  }

  claim if result is none and @reviewed.is_empty() and not @partings.is_empty() {
    is_out_of_bounds(format, text, Set())
  }

  // Mending one page can push characters onto the next, or change how pages are paired. So if the
  // first try costs a review, the second keeps to the pages that change anyway.
  for tries, spared in [Set.of(@reviewed.values()), Set.of(@undisturbed.values())] {
    invariant if tries > 0 and @reviewed.is_empty() { is_out_of_bounds(format, text, Set()) }

    left = partings_on(@pages, spared, @partings)
    if left.size == @partings.size { break }
    mended = format.lay_out(text, left)
    kept = survivors(old_pages, mended)
    if mended.size <= max_pages and @reviewed.all((from, _) => kept.has(from)) { return mended }
  }

  none
}

// These pages are the corrected text, and part a mark needlessly only where the old ones did.
spec fn parts_no_new_mark(
  format: Format,
  old_pages: [Page],
  accepted: Edit,
  pages: [Page],
) -> Bool {
  opaque

  any partings: Partings {
    format.sets(reading_of(pages), pages, partings) and every left: Int {
      if partings.has(left) { is_old_parting(format, old_pages, accepted, left) }
    }
  }
}

// The corrected book would be empty or too large, with just its old marks left parted.
spec fn cannot_be_set(format: Format, old_pages: [Page], accepted: Edit) -> Bool {
  opaque

  accepted.span.end <= reading_of(old_pages).size and any partings: Partings {
    is_out_of_bounds(format, accepted.outcome(reading_of(old_pages)), partings)
      and every left: Int {
        partings.has(left) == is_old_parting(format, old_pages, accepted, left)
      }
  }
}

// Whether the old pages parted a mark at the place that `left` characters of the new text follow.
spec fn is_old_parting(format: Format, old_pages: [Page], accepted: Edit, left: Int) -> Bool {
  old_text = reading_of(old_pages)
  old_place(old_text.size, accepted, left) is some(was)
    and format.has_parting(old_text, old_pages, was)
}

// How many characters followed that place in the old text, which had `size`. It's none unless the
// edit kept the characters on both sides of it.
spec fn old_place(size: Int, accepted: Edit, left: Int) -> Int? {
  tail = size - accepted.span.end
  if left < tail { return left }
  ahead = left - tail - accepted.replacement.size
  if 0 < ahead < accepted.span.start { size - accepted.span.start + ahead } else { none }
}

spec fn State.is_unread(self, book: Str) -> Bool {
  every number: Int {
    @pages.row((book, number)) is none or @pages.row((book, number))?.review == :unread
  }
}

// The new number of each old page that's like its partner, by its old number.
fn survivors(old_pages: [Page], pages: [Page]) -> Map<Int, Int> {
  var found = Map<Int, Int>()
  for index, partner in pairing.partners(old_pages, pages) {
    if partner is some(from) and old_pages[from - 1] == pages[index] { found[from] = index + 1 }
  }

  found
}

// Those of `partings` that are within the pages with these numbers, or at either end of one.
fn partings_on(pages: [Page], numbers: Set<Int>, partings: Partings) -> Partings {
  claim partings.has_all(result)
  claim if numbers.is_empty() { result.is_empty() }

  var found = Set<Int>(), left = 0
  for index, page in reverse pages {
    is_wanted = numbers.has(index + 1)
    for column in reverse page {
      for edge in [left, left + column.size] {
        if is_wanted and partings.has(edge) { found.add(edge) }
      }

      left += column.size
    }
  }

  found
}

// Where the partings of a text of `size` characters are once `accepted` has been made. One is left
// out if the edit replaces the character on either side of it.
fn partings_after(partings: Partings, size: Int, accepted: Edit) -> Partings {
  require accepted.span.end <= size
  claim if partings.is_empty() { result.is_empty() }
  claim every left: Int {
    result.has(left) == (old_place(size, accepted, left) is some(was) and partings.has(was))
  }

  new_size = size + accepted.replacement.size - (accepted.span.end - accepted.span.start)
  var moved = Set<Int>()
  for left in partings {
    invariant every place: Int {
      moved.has(place)
        == (old_place(size, accepted, place) is some(was)
          and partings.has(was)
          and not _rest.has(was))
    }

    halves = Span { start: size - left - 1, end: size - left + 1 }
    if halves.after(accepted) is some(span) { moved.add(new_size - span.start - 1) }
  }

  moved
}

// The columns that end at one of `partings` and that the edit doesn't touch, as they lie once it's
// been made. `size` is that of the old text.
fn columns_left_alone(
  old_pages: [Page],
  partings: Partings,
  size: Int,
  accepted: Edit,
) -> Set<Span> {
  var found = Set<Span>(), start = 0
  for page in old_pages {
    for column in page {
      end = start + column.size
      if partings.has(size - end) and Span { start, end }.after(accepted) is some(span) {
        found.add(span)
      }

      start = end
    }
  }

  found
}
