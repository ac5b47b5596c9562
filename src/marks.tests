// An ellipsis or a dash fills two cells, and is kept in one column.
import server/scenarios
import ./scenes { fix, with_book }

with scenarios

fn expect_set(text: Str, pages: [Text]) {
  with_book(text, office => expect office.pages() == pages)
}

test "a mark that would be parted goes to the next column" {
  mark = each("……", "――", "‥‥", "——", "…\u{fe00}…", "……\u{fe00}")
  expect_set("それは{mark}夢", ["それは/{mark}夢"])
}

test "a mark that fits stays where it is" { expect_set("それ……夢", ["それ……/夢"]) }

test "only two of the same, side by side, are a mark" {
  (text, page) = each(
    ("それは…夢", "それは…/夢"),
    ("それは…―夢", "それは…/―夢"),
    ("それは―—夢", "それは―/—夢"),
    ("それは…\n…夢", "それは…\n/…夢"),
    ("それは\u{30fc}\u{30fc}夢", "それは\u{30fc}/\u{30fc}夢"),
  )
  expect_set(text, [page])
}

test "a page break parts two halves" { expect_set("それは…\u{c}…夢", ["それは…", "…夢"]) }

test "a mark goes along with what the two lists push" {
  (text, page) = each(("あい……。", "あい/……。"), ("あい「……」", "あい/「……」"))
  expect_set(text, [page])
}

test "a longer run is kept together" { expect_set("あい………う", ["あい/………う"]) }

test "a run that's longer than a column begins one, and fills it" {
  expect_set("あ………………", ["あ/…………", "……"])
}

test "if every place parts a mark, the two lists alone decide" {
  expect_set("「………」", ["「……/…」"])
}

test "a mark comes back to a page that now has room for it" {
  with_book("一二三四五六七――八", office => {
    expect office.pages() == ["一二三四/五六七", "――八"]
    expect office.revise(1, fix(2, 3, "七", "")).json_at("changed_pages") == "[1,2]"
    expect office.pages() == ["一二三四/五六――", "八"]
  })
}

test "a mark that a correction completes is kept together" {
  with_book("それは…夢", office => {
    expect office.revise(1, fix(2, 1, "夢", "…夢")).status() == 200
    expect office.pages() == ["それは/……夢"]
  })
}

test "half of a mark can be corrected alone, and its correction moves with it" {
  with_book("それ……夢\n春\n夏", office => {
    office.approve_pages(office.ann, [1, 2])
    (first, second) =
      (office.propose(1, fix(1, 2, "れ", "れは")), office.propose(1, fix(1, 4, "…", "")))
    expect office.accept(first).json_at("changed_pages") == "[1]"
    expect office.pages() == ["それは/……夢\n", "春\n/夏"]
    expect office.ed.get(second).json_at("at") == `{"page":1,"column":2,"row":2}`
    expect office.accept(second).json_at("changed_pages") == "[1]"
    expect office.pages() == ["それは…/夢\n", "春\n/夏"]
    expect office.statuses() == ["queued", "approved"]
    expect office.ed.get("{office.book}/pages/2").int_at("version") == 1
  })
}
