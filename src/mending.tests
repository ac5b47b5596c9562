// Accepting corrections in an old book, which has marks that an earlier build parted. The scenes
// come first, and then comparisons of drawn books with the earlier build's layout.
import random
import server/scenarios
import ./earlier_build { set_by_lists, with_old_book }
import ./scenes { Office, add_book, fix, open_office, refusal }

with scenarios

test "a saved page that parts a mark isn't reopened by corrections before it or after it" {
  with_old_book("春\n夏\nそれは……夢\n秋", approved: [1, 2, 3], office => {
    expect office.pages() == ["春\n/夏\n", "それは…/…夢\n", "秋"]
    expect office.revise(1, fix(1, 1, "春", "初春")).json_at("changed_pages") == "[1]"
    expect office.revise(3, fix(1, 1, "秋", "秋の日――")).json_at("changed_pages") == "[3]"
    expect office.pages() == ["初春\n/夏\n", "それは…/…夢\n", "秋の日/――"]
    expect office.statuses() == ["queued", "approved", "queued"]
  })
}

test "a saved page that parts a mark moves with its approval" {
  with_old_book("春\u{c}それは……夢", approved: [2], office => {
    expect office.revise(1, fix(1, 1, "春", "春\n夏\n秋")).json_at("changed_pages") == "[1,2]"
    expect office.statuses() == ["queued", "queued", "approved"]
  })
}

test "a correction that quotes either half of a parted mark mends it" {
  with_old_book("一二三四五六七――八", approved: [1, 2], office => {
    (wanted, page) = each((fix(2, 3, "七―", "質―"), 1), (fix(1, 1, "―八", "―九"), 2))
    expect office.revise(page, wanted).json_at("changed_pages") == "[1,2]"
    expect office.pages()[1].starts_with("――")
  })
}

test "an acceptance mends saved marks, except on pages that stay approved or held" {
  with_old_book("それは……夢\n".repeat(4), approved: [1, 3], office => {
    _ = office.claim_page(office.bo, 4)
    expect office.revise(1, fix(1, 1, "そ", "こ")).json_at("changed_pages") == "[1,2]"
    expect office.pages() == ["これは/……夢\n", "それは/……夢\n", "それは…/…夢\n", "それは…/…夢\n"]
    expect office.statuses() == ["queued", "queued", "approved", "claimed"]
    expect office.approve(office.bo, 4).status() == 204
  })
}

test "a mark between two pages stays parted while either keeps its approval" {
  with_old_book("一二三四五六七――八\u{c}それは……夢\n春", approved: [each(1, 2)], office => {
    expect office.revise(4, fix(1, 1, "春", "夏")).json_at("changed_pages") == "[3,4]"
    expect office.pages() == ["一二三四/五六七―", "―八", "それは/……夢\n", "夏"]
  })
}

test "a mark stays parted if mending it would push characters onto an approved page" {
  with_old_book("それは……一二三四五\u{c}それは……夢", approved: [2], office => {
    expect office.revise(3, fix(1, 1, "そ", "こ")).json_at("changed_pages") == "[3]"
    expect office.revise(1, fix(1, 1, "そ", "あ")).json_at("changed_pages") == "[1]"
    expect office.pages() == ["あれは…/…一二三", "四五", "これは/……夢"]
    expect office.statuses() == ["queued", "approved", "queued"]
  })
}

test "a mark stays parted if mending it would hide that an approved page has only moved" {
  with_old_book("春\u{c}冬\u{c}それは……夢", approved: [2], office => {
    expect office.revise(1, fix(1, 1, "春", "春\n夏\n秋")).json_at("changed_pages") == "[1,2]"
    expect office.statuses() == ["queued", "queued", "approved", "queued"]
  })
}

test "a mark that's free to mend stays parted, if another can't be mended" {
  with_old_book("犬\u{c}それは……夢\u{c}一二三――四五六七八", approved: [4], office => {
    expect office.pages() == ["犬", "それは…/…夢", "一二三―/―四五六", "七八"]
    expect office.revise(1, fix(1, 1, "犬", "猫")).json_at("changed_pages") == "[1]"
    expect office.pages() == ["猫", "それは…/…夢", "一二三―/―四五六", "七八"]
    expect office.versions() == [2, 1, 1, 1]
    expect office.statuses() == ["queued", "queued", "queued", "approved"]
  })
}

test "a pending correction moves with a saved mark that's mended" {
  with_old_book("春\u{c}一二三四五六七――八", approved: [], office => {
    pending = office.propose(2, fix(2, 4, "―", ""))
    expect office.revise(1, fix(1, 1, "春", "夏")).json_at("changed_pages") == "[1,2,3]"
    expect office.ed.get(pending).json_at("at") == `{"page":3,"column":1,"row":1}`
  })
}

test "a saved book can be corrected, though mending it would give it too many pages" {
  with_old_book("春\u{c}".repeat(4_999) + "それは……一二三", approved: [], office => {
    expect office.revise(1, fix(1, 1, "春", "夏")).json_at("changed_pages") == "[1]"
  })
}

test "a line break before a saved long dash reopens only the pages that it disturbs" {
  with_old_book("あい―――――うえ\n春\nそれは……夢\n", approved: [1, 2, 3], office => {
    expect office.pages() == ["あい――/―――う", "え\n/春\n", "それは…/…夢\n"]
    expect office.revise(1, fix(1, 2, "い", "い\n")).json_at("changed_pages") == "[1,2]"
    expect office.pages() == ["あい\n/――――", "―うえ\n/春\n", "それは…/…夢\n"]
    expect office.statuses() == ["queued", "queued", "approved"]
    expect office.ed.get("{office.book}/pages/3").int_at("version") == 1
  })
}

test "a line break before a saved long dash reopens just one of twelve full-sized pages" {
  line = "う".repeat(39) + "……" + "え".repeat(39) + "\n"
  text = "あ".repeat(20) + "―".repeat(41) + "い".repeat(24) + "\n" + line.repeat(100)
  earlier_build.run(() => {
    office = open_office(text, rows: 40, columns: 17, may_not_begin: "、。」")
    office.approve_pages(office.ann, List.filled_by(12, index => index + 1))
    earlier_build.upgrade()
    reflow = office.revise(1, fix(1, 20, "あ", "あ\n"))
    expect reflow.int_at("pages") == 12 and reflow.json_at("changed_pages") == "[1]"
    expect office.ed.get(office.book).int_at("approved_pages") == 11
  })
}

test "a line break before a saved long dash is accepted if the book then fits" {
  with_old_book("あい―――――うえ\n春\n" + "夏\n".repeat(9_996), approved: [], office => {
    reflow = office.revise(1, fix(1, 2, "い", "い\n"))
    expect reflow.int_at("pages") == 5_000 and reflow.json_at("changed_pages") == "[1,2]"
    too_much = office.propose(5_000, fix(2, 1, "夏", "夏\n秋"))
    expect refusal(office.accept(too_much)) == "422 book_too_large"
    expect office.ed.get(too_much).text_at("status") == "pending"
  })
}

test "a long dash keeps an old break for as long as that keeps approvals" {
  with_old_book("あい―――――うえ\n春\nそれは……夢\n", approved: [1, 2, 3], office => {
    expect office.revise(1, fix(1, 1, "あい", "")).json_at("changed_pages") == "[1]"
    expect office.pages() == ["――/―――う", "え\n/春\n", "それは…/…夢\n"]
    expect office.revise(2, fix(2, 1, "春", "夏")).json_at("changed_pages") == "[2]"
    expect office.revise(1, fix(1, 1, "―", "あい\n―")).json_at("changed_pages") == "[1,2]"
    expect office.pages() == ["あい\n/――――", "―うえ\n/夏\n", "それは…/…夢\n"]
  })
}

test "an old break that a long dash has kept stays, when another long dash is set again" {
  chapter = "あい―――――うえ\n春\nそれは……夢\u{c}"
  with_old_book(chapter.repeat(2), approved: [2, 3, 4, 5, 6], office => {
    expect office.revise(1, fix(1, 1, "あい", "")).json_at("changed_pages") == "[1]"
    expect office.revise(4, fix(1, 2, "い", "い\n")).json_at("changed_pages") == "[4,5]"
    expect office.pages()[0] == "――/―――う"
    expect office.statuses() == ["queued", "approved", "approved", "queued", "queued", "approved"]
  })
}

table Part   | text: Str {
  letter     | "あ"
  ellipsis   | "……"
  dash       | "――"
  line_break | "\n"
  page_break | "\u{c}"
}

type Parts = List<Part> where it.size <= 30

// This looks for the harm. One letter in place of another disturbs no page but its own.
test "a change of one letter in a saved book costs no other page its approval" (
  before: Parts,
  after: Parts,
  unread: u64,
) {
  text = [before, after].map(parts => parts.map(part => part.text).join("")).join("犬")
  with_old_book(text, approved: [], office => {
    pages = office.pages()
    index = pages.find_where(page => page.contains("犬")) else panic("it's in the text")
    columns = pages[index].cut_text("犬").0.split('/').list()
    wanted = fix(columns.size, columns[columns.size - 1].char_count() + 1, "犬", "猫")
    others = List
      .filled_by(pages.size, at => at + 1)
      .filter(page => page != index + 1 and ((unread >> page) & 1) == 0)
    office.approve_pages(office.ann, others)
    expect office.revise(index + 1, wanted).status() == 200
    statuses = office.statuses()
    expect statuses.count(status => status == "approved") == others.size
    expect office.text() == text.replace("犬", "猫")
  })
}

test "an acceptance sets a saved book that nobody has read as a new one is set" (parts: Parts) {
  text = parts.map(part => part.text).join("")
  with_old_book("犬{text}", approved: [], office => {
    expect office.revise(1, fix(1, 1, "犬", "猫")).status() == 200
    fresh = Office { ..office, book: add_book(office.ed, "猫{text}", rows: 4, columns: 2) }
    expect office.pages() == fresh.pages()
  })
}

// Its runs of one mark may be longer than a column. No letter comes twice, so that few pages look
// alike.
fn draw_text(edit rng: random.Rng, parts: Int, rows: Int) -> List<Character> {
  var text = List<Character>()
  for _ in 0..parts {
    (character, count) = match rng.below(12) {
      0..=1 => ("―", 2 + rng.below(2 * rows))
      2 => ("…", 2)
      3..=4 => ("\n", 1)
      5 => (["。", "「", "\u{c}"][rng.below(3)], 1)
      else => ("", 1)
    }

    letter = Char.of(u32(0x4e00 + rng.below(20_000))) else panic("it's a kanji")
    text.grow_by(count, if character.is_empty() { "{letter}" } else { copy character })
  }

  text
}

// The offsets at which a column ends, though a new book's would end somewhere else.
fn odd_ends(format: Format, pages: [Page]) -> List<Int> {
  text = layout.text_of(pages)
  var found = List<Int>(), done = 0
  for column in pages.flat_map(page => page) {
    if format.lay_out(text[done..].first_items(format.rows + 2))[0][0] != column {
      found.push(done + column.size)
    }

    done += column.size
  }

  found
}

// Whether these pages part no mark needlessly, except where the old ones did.
fn parts_nothing_new(format: Format, old_pages: [Page], accepted: Edit, pages: [Page]) -> Bool {
  allowed = odd_ends(format, old_pages).filter_map(end => {
    Span { start: end - 1, end: end + 1 }.after(accepted).map(halves => halves.start + 1)
  })

  odd_ends(format, pages).all(end => allowed.has(end))
}

// The numbers of the old pages that are like their partners.
fn kept_of(old_pages: [Page], pages: [Page]) -> List<Int> {
  var kept = List<Int>()
  for index, partner in pairing.partners(old_pages, pages) {
    if partner is some(from) and old_pages[from - 1] == pages[index] { kept.push(from) }
  }

  kept
}

// If the book `is_full`, blank pages in front bring it to 5,000, before the correction or after.
fn compare_with_earlier_build(edit rng: random.Rng, is_full: Bool) {
  format = Format {
    rows: 2 + rng.below(4),
    columns: 1 + rng.below(3),
    may_not_begin: Set.of(['。']),
    may_not_end: Set.of(['「']),
  }

  drawn = draw_text(edit rng, 6 + rng.below(20), format.rows)
  start = rng.below(drawn.size / 2)
  wanted = Edit {
    span: Span { start, end: start + 1 + rng.below(2) },
    replacement: draw_text(edit rng, rng.below(4), format.rows),
  }

  before = set_by_lists(format, drawn)
  after = set_by_lists(format, wanted.apply(drawn))
  if not parts_nothing_new(format, before, wanted, after) { return }

  count = if is_full { 5_000 - max(before.size, after.size) } else { 0 }
  blanks: List<Character> = List.filled(count, "\u{c}")
  accepted = Edit { ..wanted, span: Span { start: start + count, end: wanted.span.end + count } }
  (text, old_pages) = (blanks + drawn, set_by_lists(format, blanks + drawn))
  var state = State {}, approved = Set<Int>()
  for index, columns in old_pages {
    if rng.below(4) > 0 { approved.add(index + 1) }
    review: Review = if approved.has(index + 1) { :approved("ann") } else { :unread }
    state.pages.put(("b", index + 1), PageRow { columns, version: 1, review })
  }

  pages = state.set_again("b", format, old_pages, text, accepted)
  expect parts_nothing_new(format, old_pages, accepted, pages)

  // They're counted, since a page of dashes may by chance look as it did in just one of the two.
  earlier = set_by_lists(format, accepted.apply(text))
  expect kept_of(old_pages, pages).count(page => approved.has(page))
    >= kept_of(old_pages, earlier).count(page => approved.has(page))
}

// These two look for the harm. They pass over a correction for which the earlier build would part a
// new mark, since keeping that together may disturb more.
test "an acceptance in an old book keeps as many approvals as the earlier build would" {
  set_time_limit(120s)
  var rng = random.new(1)
  for _ in 0..30_000 { compare_with_earlier_build(edit rng, is_full: false) }
}

test "an old book takes every correction that the earlier build would fit in 5,000 pages" {
  set_time_limit(120s)
  var rng = random.new(2)
  for _ in 0..300 { compare_with_earlier_build(edit rng, is_full: true) }
}
