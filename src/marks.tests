// An ellipsis or a dash fills two cells, and is kept in one column.
import json { Json }
import server/scenarios
import ./earlier_build
import ./scenes { Office, fix, open_office, refusal, with_book }

with scenarios

data ShownColumn is Json { cells: List<Text>, line_break: Text = "", breaks_rule: Bool }

// Each page, with a slash between its columns. None of those is marked `breaks_rule`.
fn Office.pages(self) -> List<Text> {
  List.filled_by(@ed.get(@book).int_at("pages"), index => {
    shown = json.decode<List<ShownColumn>>(@ed.get("{@book}/pages/{index + 1}").json_at("columns"))
    expect not shown.any(column => column.breaks_rule)
    shown.map(column => column.cells.join("") + column.line_break).join("/")
  })
}

fn expect_set(text: Str, pages: [Text]) {
  with_book(text, office => expect office.pages() == pages)
}

test "a mark that would be parted goes to the next column" {
  mark = each("……", "――", "‥‥", "——", "…\u{fe00}…", "……\u{fe00}")
  expect_set("それは{mark}夢", ["それは/{mark}夢"])
}

test "a mark that fits stays where it is" { expect_set("それ……夢", ["それ……/夢"]) }

test "only two of the same, side by side, are a mark" {
  (text, page) = each(
    ("それは…夢", "それは…/夢"),
    ("それは…―夢", "それは…/―夢"),
    ("それは―—夢", "それは―/—夢"),
    ("それは…\n…夢", "それは…\n/…夢"),
    ("それは\u{30fc}\u{30fc}夢", "それは\u{30fc}/\u{30fc}夢"),
  )
  expect_set(text, [page])
}

test "a page break parts two halves" { expect_set("それは…\u{c}…夢", ["それは…", "…夢"]) }

test "a mark goes along with what the two lists push" {
  (text, page) = each(("あい……。", "あい/……。"), ("あい「……」", "あい/「……」"))
  expect_set(text, [page])
}

test "a longer run is kept together" { expect_set("あい………う", ["あい/………う"]) }

test "a run that's longer than a column begins one, and fills it" {
  expect_set("あ………………", ["あ/…………", "……"])
}

test "if every place parts a mark, the two lists alone decide" {
  expect_set("「………」", ["「……/…」"])
}

test "a mark comes back to a page that now has room for it" {
  with_book("一二三四五六七――八", office => {
    expect office.pages() == ["一二三四/五六七", "――八"]
    expect office.revise(1, fix(2, 3, "七", "")).json_at("changed_pages") == "[1,2]"
    expect office.pages() == ["一二三四/五六――", "八"]
  })
}

test "a mark that a correction completes is kept together" {
  with_book("それは…夢", office => {
    expect office.revise(1, fix(2, 1, "夢", "…夢")).status() == 200
    expect office.pages() == ["それは/……夢"]
  })
}

test "half of a mark can be corrected alone, and its correction moves with it" {
  with_book("それ……夢\n春\n夏", office => {
    office.approve_pages(office.ann, [1, 2])
    (first, second) =
      (office.propose(1, fix(1, 2, "れ", "れは")), office.propose(1, fix(1, 4, "…", "")))
    expect office.accept(first).json_at("changed_pages") == "[1]"
    expect office.pages() == ["それは/……夢\n", "春\n/夏"]
    expect office.ed.get(second).json_at("at") == `{"page":1,"column":2,"row":2}`
    expect office.accept(second).json_at("changed_pages") == "[1]"
    expect office.pages() == ["それは…/夢\n", "春\n/夏"]
    expect office.statuses() == ["queued", "approved"]
    expect office.ed.get("{office.book}/pages/2").int_at("version") == 1
  })
}

// The book is supplied to a build that parts marks, and these pages are approved there.
fn with_saved_book(text: Str, approved: [Int], scene: fn(Office)) {
  earlier_build.run(() => {
    office = open_office(text, rows: 4, columns: 2, may_not_begin: "、。」")
    office.approve_pages(office.ann, approved)
    earlier_build.upgrade()
    scene(office)
  })
}

test "a saved page that parts a mark isn't reopened by corrections before it or after it" {
  with_saved_book("春\n夏\nそれは……夢\n秋", approved: [1, 2, 3], office => {
    expect office.pages() == ["春\n/夏\n", "それは…/…夢\n", "秋"]
    expect office.revise(1, fix(1, 1, "春", "初春")).json_at("changed_pages") == "[1]"
    expect office.revise(3, fix(1, 1, "秋", "秋の日――")).json_at("changed_pages") == "[3]"
    expect office.pages() == ["初春\n/夏\n", "それは…/…夢\n", "秋の日/――"]
    expect office.statuses() == ["queued", "approved", "queued"]
  })
}

test "a saved page that parts a mark moves with its approval" {
  with_saved_book("春\u{c}それは……夢", approved: [2], office => {
    expect office.revise(1, fix(1, 1, "春", "春\n夏\n秋")).json_at("changed_pages") == "[1,2]"
    expect office.statuses() == ["queued", "queued", "approved"]
  })
}

test "a correction that quotes either half of a parted mark mends it" {
  with_saved_book("一二三四五六七――八", approved: [1, 2], office => {
    (wanted, page) = each((fix(2, 3, "七―", "質―"), 1), (fix(1, 1, "―八", "―九"), 2))
    expect office.revise(page, wanted).json_at("changed_pages") == "[1,2]"
    expect office.pages()[1].starts_with("――")
  })
}

test "an acceptance mends saved marks, except on pages that stay approved or held" {
  with_saved_book("それは……夢\n".repeat(4), approved: [1, 3], office => {
    _ = office.claim_page(office.bo, 4)
    expect office.revise(1, fix(1, 1, "そ", "こ")).json_at("changed_pages") == "[1,2]"
    expect office.pages() == ["これは/……夢\n", "それは/……夢\n", "それは…/…夢\n", "それは…/…夢\n"]
    expect office.statuses() == ["queued", "queued", "approved", "claimed"]
    expect office.approve(office.bo, 4).status() == 204
  })
}

test "a mark between two pages stays parted while either keeps its approval" {
  with_saved_book("一二三四五六七――八\u{c}それは……夢\n春", approved: [each(1, 2)], office => {
    expect office.revise(4, fix(1, 1, "春", "夏")).json_at("changed_pages") == "[3,4]"
    expect office.pages() == ["一二三四/五六七―", "―八", "それは/……夢\n", "夏"]
  })
}

test "a mark stays parted if mending it would push characters onto an approved page" {
  with_saved_book("それは……一二三四五\u{c}それは……夢", approved: [2], office => {
    expect office.revise(3, fix(1, 1, "そ", "こ")).json_at("changed_pages") == "[3]"
    expect office.revise(1, fix(1, 1, "そ", "あ")).json_at("changed_pages") == "[1]"
    expect office.pages() == ["あれは…/…一二三", "四五", "これは/……夢"]
    expect office.statuses() == ["queued", "approved", "queued"]
  })
}

test "a mark stays parted if mending it would hide that an approved page has only moved" {
  with_saved_book("春\u{c}冬\u{c}それは……夢", approved: [2], office => {
    expect office.revise(1, fix(1, 1, "春", "春\n夏\n秋")).json_at("changed_pages") == "[1,2]"
    expect office.statuses() == ["queued", "queued", "approved", "queued"]
  })
}

test "a pending correction moves with a saved mark that's mended" {
  with_saved_book("春\u{c}一二三四五六七――八", approved: [], office => {
    pending = office.propose(2, fix(2, 4, "―", ""))
    expect office.revise(1, fix(1, 1, "春", "夏")).json_at("changed_pages") == "[1,2,3]"
    expect office.ed.get(pending).json_at("at") == `{"page":3,"column":1,"row":1}`
  })
}

test "a saved book can be corrected, though mending it would give it too many pages" {
  with_saved_book("春\u{c}".repeat(4_999) + "それは……一二三", approved: [], office => {
    expect office.revise(1, fix(1, 1, "春", "夏")).json_at("changed_pages") == "[1]"
  })
}

test "a line break before a saved long dash reopens only the pages that it disturbs" {
  with_saved_book("あい―――――うえ\n春\nそれは……夢\n", approved: [1, 2, 3], office => {
    expect office.pages() == ["あい――/―――う", "え\n/春\n", "それは…/…夢\n"]
    expect office.revise(1, fix(1, 2, "い", "い\n")).json_at("changed_pages") == "[1,2]"
    expect office.pages() == ["あい\n/――――", "―うえ\n/春\n", "それは…/…夢\n"]
    expect office.statuses() == ["queued", "queued", "approved"]
    expect office.ed.get("{office.book}/pages/3").int_at("version") == 1
  })
}

test "a line break before a saved long dash reopens just one of twelve full-sized pages" {
  line = "う".repeat(39) + "……" + "え".repeat(39) + "\n"
  text = "あ".repeat(20) + "―".repeat(41) + "い".repeat(24) + "\n" + line.repeat(100)
  earlier_build.run(() => {
    office = open_office(text, rows: 40, columns: 17, may_not_begin: "、。」")
    office.approve_pages(office.ann, List.filled_by(12, index => index + 1))
    earlier_build.upgrade()
    reflow = office.revise(1, fix(1, 20, "あ", "あ\n"))
    expect reflow.int_at("pages") == 12 and reflow.json_at("changed_pages") == "[1]"
    expect office.ed.get(office.book).int_at("approved_pages") == 11
  })
}

test "a line break before a saved long dash is accepted if the book then fits" {
  with_saved_book("あい―――――うえ\n春\n" + "夏\n".repeat(9_996), approved: [], office => {
    reflow = office.revise(1, fix(1, 2, "い", "い\n"))
    expect reflow.int_at("pages") == 5_000 and reflow.json_at("changed_pages") == "[1,2]"
    too_much = office.propose(5_000, fix(2, 1, "夏", "夏\n秋"))
    expect refusal(office.accept(too_much)) == "422 book_too_large"
    expect office.ed.get(too_much).text_at("status") == "pending"
  })
}

test "a long dash keeps an old break for as long as that keeps approvals" {
  with_saved_book("あい―――――うえ\n春\nそれは……夢\n", approved: [1, 2, 3], office => {
    expect office.revise(1, fix(1, 1, "あい", "")).json_at("changed_pages") == "[1]"
    expect office.pages() == ["――/―――う", "え\n/春\n", "それは…/…夢\n"]
    expect office.revise(2, fix(2, 1, "春", "夏")).json_at("changed_pages") == "[2]"
    expect office.revise(1, fix(1, 1, "―", "あい\n―")).json_at("changed_pages") == "[1,2]"
    expect office.pages() == ["あい\n/――――", "―うえ\n/夏\n", "それは…/…夢\n"]
  })
}

test "an old break that a long dash has kept stays, when another long dash is set again" {
  chapter = "あい―――――うえ\n春\nそれは……夢\u{c}"
  with_saved_book(chapter.repeat(2), approved: [2, 3, 4, 5, 6], office => {
    expect office.revise(1, fix(1, 1, "あい", "")).json_at("changed_pages") == "[1]"
    expect office.revise(4, fix(1, 2, "い", "い\n")).json_at("changed_pages") == "[4,5]"
    expect office.pages()[0] == "――/―――う"
    expect office.statuses() == ["queued", "approved", "approved", "queued", "queued", "approved"]
  })
}

table Part   | text: Str {
  letter     | "あ"
  ellipsis   | "……"
  dash       | "――"
  line_break | "\n"
  page_break | "\u{c}"
}

type Parts = List<Part> where it.size <= 30

// This looks for the harm. One letter in place of another disturbs no page but its own.
test "a change of one letter in a saved book costs no other page its approval" (
  before: Parts,
  after: Parts,
  unread: u64,
) {
  text = [before, after].map(parts => parts.map(part => part.text).join("")).join("犬")
  with_saved_book(text, approved: [], office => {
    pages = office.pages()
    index = pages.find_where(page => page.contains("犬")) else panic("it's in the text")
    columns = pages[index].cut_text("犬").0.split('/').list()
    wanted = fix(columns.size, columns[columns.size - 1].char_count() + 1, "犬", "猫")
    others = List
      .filled_by(pages.size, at => at + 1)
      .filter(page => page != index + 1 and ((unread >> page) & 1) == 0)
    office.approve_pages(office.ann, others)
    expect office.revise(index + 1, wanted).status() == 200
    statuses = office.statuses()
    expect statuses.count(status => status == "approved") == others.size
    expect office.text() == text.replace("犬", "猫")
  })
}

test "an acceptance sets a saved book that nobody has read as a new one is set" (parts: Parts) {
  text = parts.map(part => part.text).join("")
  with_saved_book("犬{text}", approved: [], office => {
    expect office.revise(1, fix(1, 1, "犬", "猫")).status() == 200
    fresh = Office { ..office, book: scenes.add_book(office.ed, "猫{text}", rows: 4, columns: 2) }
    expect office.pages() == fresh.pages()
  })
}
