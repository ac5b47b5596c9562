// Carrying on with a book in which an earlier build parted marks, such as …… or ――. Mending them
// all at once would reopen pages that no correction has disturbed.
part of state

// Sets a book's corrected text. It mends parted marks where that reopens no page that's approved or
// held, and doesn't make the book too large.
fn State.set_again(
  self,
  book: Str,
  format: Format,
  old_pages: [Page],
  take old_text: List<Character>,
  accepted: Edit,
) -> List<Page> {
  require accepted.span.end <= old_text.size
  proved require old_text == reading_of(old_pages)
  spec corrected = accepted.outcome(old old_text)
  spec kept_marks = format.sets(old old_text, old_pages, Set())
  claim if succeeds {
    reading_of(result) == corrected
      and format.sets_but_for_marks(corrected, result)
      and 1 <= result.size <= max_pages
  }

  claim if succeeds and kept_marks { format.sets(corrected, result, Set()) }
  claim if succeeds { parts_no_new_mark(format, old_pages, accepted, result) }
  claim if fails { cannot_be_set(format, old_pages, accepted) }

  // With no review to keep, it takes any text that would be taken as a new book.
  claim if fails and @is_unread(book) { is_out_of_bounds(format, corrected, Set()) }

  old_partings = format.partings_in(old_text, old_pages)
  partings = layout.partings_after(old_partings, old_text.size, accepted)
  left_alone = layout.columns_left_alone(old_pages, old_partings, old_text.size, accepted)
  text = accepted.apply(old_text)
  if partings.is_empty() { return set_pages(format, text) }
  check_length(text)

  // This shows what the correction disturbs by itself. If it moves a long dash to the top of a
  // column, that column may end at the dash's old break or be filled, and either may disturb less.
  var unmended = @draft(book, format, old_pages, text, partings)
  if_filled = format.partings_if_filled(text, partings, left_alone)
  if if_filled.size < partings.size {
    filled = @draft(book, format, old_pages, text, if_filled)
    if filled.merit() > unmended.merit() { unmended = filled }
  }

  if unmended.mend(format, old_pages, text) is some(mended) { return mended }
  prove if unmended.partings.is_empty() { format.sets(text, unmended.pages, Set()) }
  if unmended.pages.size > max_pages { fail too_large() }
  unmended.pages
}

// One way to set a corrected text. Each map gives new page numbers by old ones.
data Draft {
  partings: Partings,
  pages: List<Page>,
  undisturbed: Map<Int, Int>,
  reviewed: Map<Int, Int>,  // those of them that are approved or held
}

fn State.draft(
  self,
  book: Str,
  format: Format,
  old_pages: [Page],
  text: [Character],
  partings: Partings,
) -> Draft {
  claim identical(result.partings, partings) and format.sets(text, result.pages, partings)
  claim if @is_unread(book) { result.reviewed.is_empty() }

  pages = format.lay_out(text, partings)
  undisturbed = pairing.undisturbed(old_pages, pages)
  reviewed = undisturbed.filter((from, _) => @review_of(book, from) != :unread)
  Draft { partings, pages, undisturbed, reviewed }
}

// The better of two drafts is one that fits, then one that keeps more reviews, and then more pages.
fn Draft.merit(self) -> (Bool, Int, Int) {
  (@pages.size <= max_pages, @reviewed.size, @undisturbed.size)
}

// The pages with some of this draft's marks mended, if they fit and keep all of its reviews.
fn Draft.mend(self, format: Format, old_pages: [Page], text: [Character]) -> List<Page>? {
  claim if result is some(pages) {
    pages.size <= max_pages
      and any left: Partings { format.sets(text, pages, left) and @partings.has_all(left) }
  }

  claim if result is none and @reviewed.is_empty() and not @partings.is_empty() {
    is_out_of_bounds(format, text, Set())
  }

  // Mending one page can push characters onto the next, or change how pages are paired. So if the
  // first try costs a review, the second keeps to the pages that change anyway.
  for tries, spared in [Set.of(@reviewed.values()), Set.of(@undisturbed.values())] {
    invariant if tries > 0 and @reviewed.is_empty() { is_out_of_bounds(format, text, Set()) }

    left = layout.partings_on(@pages, spared, @partings)
    if left.size == @partings.size { break }
    mended = format.lay_out(text, left)
    undisturbed = pairing.undisturbed(old_pages, mended)
    if mended.size <= max_pages and @reviewed.all((from, _) => undisturbed.has(from)) {
      return mended
    }
  }

  none
}
