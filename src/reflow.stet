// What an acceptance does to a book's pages: setting them again, saving them, and listing those
// that changed or moved.
part of state

// Sets a book's corrected text, or fails if the book would be empty or too large.
fn State.set_again(
  self,
  book: Str,
  format: Format,
  old_pages: [Page],
  take old_text: List<Character>,
  accepted: Edit,
) -> List<Page> {
  require accepted.span.end <= old_text.size
  proved require old_text == reading_of(old_pages)
  spec corrected = accepted.outcome(old old_text)
  spec were_marks_whole = format.sets(old old_text, old_pages, Set())
  claim if succeeds {
    reading_of(result) == corrected and 1 <= result.size <= max_pages
  }

  claim if succeeds and were_marks_whole { format.sets(corrected, result, Set()) }
  claim if succeeds { parts_no_new_mark(format, old_pages, accepted, result) }
  claim if fails { cannot_be_set(format, old_pages, accepted) }

  // With no review to keep, it takes any text that would be taken as a new book.
  claim if fails and @is_unread(book) { is_out_of_bounds(format, corrected, Set()) }

  old_marks = format.old_marks_after(old_text, old_pages, accepted)
  text = accepted.apply(old_text)
  if old_marks.partings.is_empty() {
    set_pages(format, text)
  } else {
    @set_old_book(book, format, old_pages, text, old_marks)
  }
}

// Saves `pages` in place of `old_pages`. Each gets the new `version`, unless it's untouched.
fn State.replace_pages(
  edit self,
  book: Str,
  old_pages: [Page],
  pages: [Page],
  fates: [Fate],
  version: Int,
) {
  proved require @has_pages(book, old_pages), pairing.are_fates(old_pages, pages, fates)
  claim @has_pages(book, pages)
  spec counted = (old @pages).count_in(:under(book))
  claim @pages.count_in(:under(book)) == counted + pages.size - old_pages.size
  claim every key: (Text, Int) { key.0 == book or @pages.row(key) == old @pages.row(key) }
  claim every number in 1..=pages.size {
    carries_on(old self, self, book, pairing.partner(old_pages, pages, number), number, version)
  }

  // A page's old number may be written over before its new one is reached.
  before = copy self
  for index, fate in fates {
    invariant every done in 0..index { @pages.row((book, done + 1))?.columns == pages[done] }
    invariant every done in 1..=index {
      carries_on(old self, self, book, pairing.partner(old_pages, pages, done), done, version)
    }

    invariant every key: (Text, Int) {
      (key.0 == book and 1 <= key.1 <= index) or @pages.row(key) == old @pages.row(key)
    }

    invariant @pages.count_in(:under(book)) == counted + max(index - old_pages.size, 0)

    if fate == :untouched { continue }
    review = before.review_after(fate, book, index + 1)
    @pages.put((book, index + 1), PageRow { columns: pages[index], version, review })
  }

  if pages.size < old_pages.size { @remove_pages(book, pages.size + 1, old_pages.size) }
}

// The review that the new page `number` takes over from these old pages.
fn State.review_after(self, fate: Fate, book: Str, number: Int) -> Review {
  match fate {
    :untouched => @review_of(book, number)
    :moved(from) => @review_of(book, from)

    // Whoever is reading the page keeps it, but has to read its new version.
    :changed => if @review_of(book, number) is :claimed(held) { :claimed(held) } else { :unread }
    :added => :unread
  }
}

fn State.remove_pages(edit self, book: Str, first: Int, last: Int) {
  require first <= last
  proved require every number in first..=last { @pages.has((book, number)) }
  spec counted = (old @pages).count_in(:under(book))
  claim @pages.count_in(:under(book)) == counted - (last + 1 - first)
  claim every key: (Text, Int) {
    @pages.row(key)
      == if key.0 == book and first <= key.1 <= last { none } else { old @pages.row(key) }
  }

  for number in first..last + 1 {
    invariant @pages.count_in(:under(book)) == counted - (number - first)
    invariant every key: (Text, Int) {
      @pages.row(key)
        == if key.0 == book and first <= key.1 < number { none } else { old @pages.row(key) }
    }

    @pages.remove((book, number))
  }
}

// The numbers of the pages that changed or are new.
fn changes_in(fates: [Fate]) -> List<Int> {
  claim every number: Int {
    result.has(number) == (fates.get(number - 1) is some(:changed | :added))
  }

  var changed = List<Int>()
  for index, fate in fates {
    if fate is :changed | :added { changed.push(index + 1) }
  }

  changed
}

// A page that's as it was, apart from its number.
pub data Move { from: Int, to: Int }

fn moves_in(fates: [Fate]) -> List<Move> {
  claim every i in 1..result.size { result[i - 1].to < result[i].to }
  claim every move: Move {
    result.has(move) == (fates.get(move.to - 1) == :moved(move.from))
  }

  var moves = List<Move>()
  for index, fate in fates {
    if fate is :moved(from) { moves.push(Move { from, to: index + 1 }) }
  }

  moves
}
