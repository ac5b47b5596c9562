// What an acceptance does to a book's pages.
part of state

// Saves `pages` in place of `old_pages`. Each gets the new `version`, unless it's untouched.
fn State.replace_pages(
  edit self,
  book: Str,
  old_pages: [Page],
  pages: [Page],
  fates: [Fate],
  version: Int,
) {
  proved require @has_pages(book, old_pages), pairing.are_fates(old_pages, pages, fates)
  claim @has_pages(book, pages)
  spec counted = (old @pages).count_in(:under(book))
  claim @pages.count_in(:under(book)) == counted + pages.size - old_pages.size
  claim every key: (Text, Int) { key.0 == book or @pages.row(key) == old @pages.row(key) }
  claim every number in 1..=pages.size {
    carries_on(old self, self, book, pairing.partner(old_pages, pages, number), number, version)
  }

  // A page's old number may be written over before its new one is reached.
  before = copy self
  for index, fate in fates {
    invariant every done in 0..index { @pages.row((book, done + 1))?.columns == pages[done] }
    invariant every done in 1..=index {
      carries_on(old self, self, book, pairing.partner(old_pages, pages, done), done, version)
    }

    invariant every key: (Text, Int) {
      (key.0 == book and 1 <= key.1 <= index) or @pages.row(key) == old @pages.row(key)
    }

    invariant @pages.count_in(:under(book)) == counted + max(index - old_pages.size, 0)

    if fate == :untouched { continue }
    review = before.review_after(fate, book, index + 1)
    @pages.put((book, index + 1), PageRow { columns: pages[index], version, review })
  }

  if pages.size < old_pages.size { @remove_pages(book, pages.size + 1, old_pages.size) }
}

// The review that the new page `number` takes over from these old pages.
fn State.review_after(self, fate: Fate, book: Str, number: Int) -> Review {
  match fate {
    :untouched => @review_of(book, number)
    :moved(from) => @review_of(book, from)

    // Whoever is reading the page keeps it, but has to read its new version.
    :changed => if @review_of(book, number) is :claimed(held) { :claimed(held) } else { :unread }
    :added => :unread
  }
}

fn State.remove_pages(edit self, book: Str, first: Int, last: Int) {
  require first <= last
  proved require every number in first..=last { @pages.has((book, number)) }
  spec counted = (old @pages).count_in(:under(book))
  claim @pages.count_in(:under(book)) == counted - (last + 1 - first)
  claim every key: (Text, Int) {
    @pages.row(key)
      == if key.0 == book and first <= key.1 <= last { none } else { old @pages.row(key) }
  }

  for number in first..last + 1 {
    invariant @pages.count_in(:under(book)) == counted - (number - first)
    invariant every key: (Text, Int) {
      @pages.row(key)
        == if key.0 == book and first <= key.1 < number { none } else { old @pages.row(key) }
    }

    @pages.remove((book, number))
  }
}

// The numbers of the pages that changed or are new.
fn changes_in(fates: [Fate]) -> List<Int> {
  claim every number: Int {
    result.has(number) == (fates.get(number - 1) is some(:changed | :added))
  }

  var changed = List<Int>()
  for index, fate in fates {
    if fate is :changed | :added { changed.push(index + 1) }
  }

  changed
}

// A page that's as it was, apart from its number.
pub data Move { from: Int, to: Int }

fn moves_in(fates: [Fate]) -> List<Move> {
  claim every i in 1..result.size { result[i - 1].to < result[i].to }
  claim every move: Move {
    result.has(move) == (fates.get(move.to - 1) == :moved(move.from))
  }

  var moves = List<Move>()
  for index, fate in fates {
    if fate is :moved(from) { moves.push(Move { from, to: index + 1 }) }
  }

  moves
}
