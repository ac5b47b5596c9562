// Compares an acceptance in an old book with the earlier build's, which set every column by the two
// lists alone.
import random

fn set_by_lists(format: Format, text: [Character]) -> List<Page> {
  format.lay_out(text, Set.of(List.filled_by(text.size, left => left)))
}

// Its runs of one mark may be longer than a column. No letter comes twice, so that few pages look
// alike.
fn draw_text(edit rng: random.Rng, parts: Int, rows: Int) -> List<Character> {
  var text = List<Character>()
  for _ in 0..parts {
    (character, count) = match rng.below(12) {
      0..=1 => ("―", 2 + rng.below(2 * rows))
      2 => ("…", 2)
      3..=4 => ("\n", 1)
      5 => (["。", "「", "\u{c}"][rng.below(3)], 1)
      else => ("", 1)
    }

    letter = Char.of(u32(0x4e00 + rng.below(20_000))) else panic("it's a kanji")
    text.grow_by(count, if character.is_empty() { "{letter}" } else { copy character })
  }

  text
}

// The offsets at which a column ends, though a new book's would end somewhere else.
fn odd_ends(format: Format, pages: [Page]) -> List<Int> {
  text = layout.text_of(pages)
  var found = List<Int>(), done = 0
  for column in pages.flat_map(page => page) {
    if format.lay_out(text[done..].first_items(format.rows + 2))[0][0] != column {
      found.push(done + column.size)
    }

    done += column.size
  }

  found
}

// Whether these pages part no mark needlessly, except where the old ones did.
fn parts_nothing_new(format: Format, old_pages: [Page], accepted: Edit, pages: [Page]) -> Bool {
  allowed = odd_ends(format, old_pages).filter_map(end => {
    Span { start: end - 1, end: end + 1 }.after(accepted).map(halves => halves.start + 1)
  })

  odd_ends(format, pages).all(end => allowed.has(end))
}

// The numbers of the old pages that are like their partners.
fn kept_of(old_pages: [Page], pages: [Page]) -> List<Int> {
  var kept = List<Int>()
  for index, partner in pairing.partners(old_pages, pages) {
    if partner is some(from) and old_pages[from - 1] == pages[index] { kept.push(from) }
  }

  kept
}

// If the book `is_full`, blank pages in front bring it to 5,000, before the correction or after.
fn compare_with_earlier_build(edit rng: random.Rng, is_full: Bool) {
  format = Format {
    rows: 2 + rng.below(4),
    columns: 1 + rng.below(3),
    may_not_begin: Set.of(['。']),
    may_not_end: Set.of(['「']),
  }

  drawn = draw_text(edit rng, 6 + rng.below(20), format.rows)
  start = rng.below(drawn.size / 2)
  wanted = Edit {
    span: Span { start, end: start + 1 + rng.below(2) },
    replacement: draw_text(edit rng, rng.below(4), format.rows),
  }

  before = set_by_lists(format, drawn)
  after = set_by_lists(format, wanted.apply(drawn))
  if not parts_nothing_new(format, before, wanted, after) { return }

  count = if is_full { 5_000 - max(before.size, after.size) } else { 0 }
  blanks: List<Character> = List.filled(count, "\u{c}")
  accepted = Edit { ..wanted, span: Span { start: start + count, end: wanted.span.end + count } }
  (text, old_pages) = (blanks + drawn, set_by_lists(format, blanks + drawn))
  var state = State {}, approved = Set<Int>()
  for index, columns in old_pages {
    if rng.below(4) > 0 { approved.add(index + 1) }
    review: Review = if approved.has(index + 1) { :approved("ann") } else { :unread }
    state.pages.put(("b", index + 1), PageRow { columns, version: 1, review })
  }

  pages = state.set_again("b", format, old_pages, text, accepted)
  expect parts_nothing_new(format, old_pages, accepted, pages)

  // They're counted, since a page of dashes may by chance look as it did in just one of the two.
  earlier = set_by_lists(format, accepted.apply(text))
  expect kept_of(old_pages, pages).count(page => approved.has(page))
    >= kept_of(old_pages, earlier).count(page => approved.has(page))
}

// These two look for the harm. They pass over a correction for which the earlier build would part a
// new mark, since keeping that together may disturb more.
test "an acceptance in an old book keeps as many approvals as the earlier build would" {
  set_time_limit(120s)
  var rng = random.new(1)
  for _ in 0..30_000 { compare_with_earlier_build(edit rng, is_full: false) }
}

test "an old book takes every correction that the earlier build would fit in 5,000 pages" {
  set_time_limit(120s)
  var rng = random.new(2)
  for _ in 0..300 { compare_with_earlier_build(edit rng, is_full: true) }
}
