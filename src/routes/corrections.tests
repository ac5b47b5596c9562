import server/scenarios
import ../characters
import ../earlier_build
import ../main
import ../scenes { Fix, Office, add_book, book_json, fix, open_office, refusal, sign_up, with_book }

with scenarios

// あいう|え\n, then かきく|けこさ, then しす.
fn with_three_pages(scene: fn(Office)) {
  scenarios.run(main.main, () => scene(open_office("あいうえ\nかきくけこさしす")))
}

test "a page that's returned with corrections waits for the editor" {
  with_three_pages(office => {
    Office { book, ed, bo, .. } = office
    path = office.correct(2, fix(2, 1, "けこ", "毛"))
    expect office.statuses() == ["queued", "corrected", "queued"]
    for page in [1, 3] { expect bo.post("{book}/claims", "").int_at("number") == page }
    expect ed.get("{book}/text").body == "あいうえ\nかきくけこさしす"

    shown = ed.get(path)
    expect shown.text_at("status") == "pending" and shown.text_at("author") == office.ann_id
    expect shown.text_at("original") == "けこ" and shown.text_at("replacement") == "毛"
    expect shown.json_at("at") == `{"page":2,"column":2,"row":1}`
  })
}

test "a quote may take in a line break, and run over several pages" {
  with_three_pages(office => {
    path = office.correct(1, Fix { ..fix(2, 2, "\nかきくけこさし", ""), later_versions: [1, 1] })
    expect office.ed.get(path).json_at("at") == `{"page":1,"column":2,"row":2}`
  })
}

// One correction, whose quote begins in column 2.
fn quoting(row: Int, original: Str, later_versions: List<Int>?) -> List<Fix> {
  [Fix { ..fix(2, row, original, "{original}で"), later_versions }]
}

test "a quote isn't taken on a later page that its sender hasn't reread" {
  with_book("一二三四五六吾輩は猫ある", office => {
    Office { book, ed, ann, .. } = office
    _ = office.claim_page(ann, 1)
    expect office.revise(2, fix(1, 3, "あ", "であ")).json_at("changed_pages") == "[2]"
    expect office.version_of(1) == 1
    _ = office.revise(1, fix(1, 1, "一", ""))

    for page in 1..=2 { expect ann.get("{book}/pages/{page}").int_at("version") == 3 }
    unread: List<Int>? = each(none, some([]), some([1]))
    reply = office.send(ann, 1, quoting(2, "吾輩は猫", unread), version: 3)
    expect refusal(reply) == "409 page_changed"
    expect reply.text_at("field") == "corrections[0].later_versions"
    expect ed.get(book).int_at("pending_corrections") == 0 and office.statuses()[0] == "claimed"
    expect office.send(ann, 1, quoting(2, "吾輩は猫", [3]), version: 3).status() == 201
  })
}

test "a quote needs a version for each later page that it reaches, and for no other" {
  with_book("一二三四五六七八九十百千万億兆京春夏", office => {
    (ed, long) = (office.ed, "八九十百千万億兆京春")
    expect refusal(office.send(ed, 1, quoting(4, "八九", none))) == "409 page_changed"
    expect office.send(ed, 1, quoting(4, "八九", [1])).status() == 201
    expect refusal(office.send(ed, 1, quoting(4, long, [1]))) == "409 page_changed"
    expect office.send(ed, 1, quoting(4, long, [1, 1])).status() == 201
    expect office.send(ed, 1, quoting(3, "七八", none)).status() == 201
    expect office.send(ed, 1, quoting(3, "七八", [9])).status() == 201
    expect refusal(office.send(ed, 1, quoting(4, "八十", none))) == "422 misquoted"
  })
}

test "one bad correction refuses them all, and the claim is kept" {
  with_three_pages(office => {
    _ = office.claim_page(office.ann, 3)
    bad = [
      (fix(1, 2, "し", "x"), "422 misquoted"),
      (fix(1, 2, "すせ", "x"), "422 misquoted"),
      (fix(2, 1, "し", "x"), "422 misquoted"),
      (fix(1, 1, "し", "し"), "400 no_change"),
      (fix(1, 1, "し", "\u{3099}"), "400 unprintable"),
    ]

    for (wrong, expected) in bad {
      reply = office.send(office.ann, 3, [fix(1, 1, "し", "死"), wrong])
      expect refusal(reply) == expected and reply.text_at("field").starts_with("corrections[1]")
    }

    expect office.send(office.ann, 3, [fix(1, 1, "", "x")]).status() == 400
    expect office.send(office.ann, 3, []).status() == 400
    expect office.statuses()[2] == "claimed"
    expect office.ed.get(office.book).int_at("pending_corrections") == 0
  })
}

test "a replacement with an invisible character is refused, even a leading byte order mark" {
  scenarios.run(main.main, () => {
    office = open_office("\u{feff}吾輩は猫", rows: 4, columns: 1)
    _ = office.claim_page(office.ann, 1)
    reply = office.send(office.ann, 1, [fix(1, 1, "吾輩", "私"), fix(1, 4, "猫", "\u{feff}犬")])
    expect refusal(reply) == "400 unprintable"
    expect reply.text_at("field") == "corrections[1].replacement"
    expect reply.text_at("message").contains("U+FEFF at line 1, character 1 ")
    expect office.ed.get("{office.book}/corrections").int_at("corrections.size") == 0

    // She still holds the page.
    expect office.approve(office.ann, 1).status() == 204
  })
}

test "only a page's holder or the editor corrects it" {
  with_three_pages(office => {
    fixes = [fix(1, 1, "あ", "亜")]
    _ = office.claim_page(office.ann, 1)
    expect refusal(office.send(office.bo, 1, fixes)) == "409 not_held"
    expect refusal(office.send(office.ann, 1, fixes, version: 2)) == "409 page_changed"
    expect office.send(office.ed, 1, fixes).status() == 201
    expect office.statuses()[0] == "claimed"
  })
}

// Ed sends `count` corrections of the first character.
fn send_noted(office: Office, count: Int, replacement: Str, note: Str) -> scenarios.Reply {
  office.send(office.ed, 1, List.filled(count, Fix { ..fix(1, 1, "あ", replacement), note }))
}

test "a correction is shown with its note, and where it was written" {
  with_three_pages(office => {
    shown = office.ann.get(office.path_of(send_noted(office, 1, "亜", "旧字に\n合わせる")))
    expect shown.text_at("note") == "旧字に\n合わせる"
    expect shown.json_at("written_at") == `{"page":1,"column":1,"row":1}`
  })
}

test "a batch, a quote, a replacement and a note are taken up to their limits" {
  scenarios.run(main.main, () => {
    office = open_office("あ".repeat(1_001), rows: 100)
    (extra, status) = each((0, 201), (1, 400))
    long = "あ".repeat(1_000 + extra)
    expect send_noted(office, 200 + extra, "亜", "").status() == status
    over_five_pages = Fix { ..fix(1, 1, long, ""), later_versions: [1, 1, 1, 1] }
    expect office.send(office.ed, 1, [over_five_pages]).status() == status
    expect send_noted(office, 1, long, "").status() == status
    expect send_noted(office, 1, "亜", long).status() == status
  })
}

test "corrections are listed by status, author and page" {
  with_three_pages(office => {
    _ = office.correct(1, fix(1, 1, "あ", "亜"))
    _ = office.send(office.ed, 2, [fix(1, 1, "か", "蚊"), fix(1, 2, "き", "木")])
    queries = [
      ("", 3),
      ("status=pending", 3),
      ("status=conflict", 0),
      ("page=2", 2),
      ("author={office.ann_id}", 1),
    ]
    for (query, count) in queries {
      expect office.bo.get("{office.book}/corrections?{query}").int_at("corrections.size") == count
    }

    next = office.bo.get("{office.book}/corrections?limit=2").text_at("next")
    expect office.bo.get("{office.book}/corrections?from={next}").text_at("corrections.0.original")
      == "き"
  })
}

// The paths of the corrections that are listed for a page.
fn Office.corrections_on(self, page: Int) -> List<Text> {
  listed = @ed.get("{@book}/corrections?page={page}")
  List.filled_by(listed.int_at("corrections.size"), index => {
    "{@book}/corrections/{listed.text_at("corrections.{index}.id")}"
  })
}

test "a correction belongs to the page on which its quote begins" {
  with_book("一二三四五六七八九十", office => {
    office.approve_pages(office.bo, [2])
    path = office.correct(1, Fix { ..fix(2, 4, "八九", "蜂九"), later_versions: [1] })
    expect office.statuses() == ["corrected", "approved"]
    expect office.corrections_on(1) == [path] and office.corrections_on(2) == []

    expect office.accept(path).json_at("changed_pages") == "[1]"
    expect office.statuses()[1] == "approved" and office.version_of(2) == 1
    expect office.corrections_on(1) == []
  })
}

// One of each kind of code point that Unicode joins to its neighbors, or keeps apart from them.
table Piece      | text: Str   | count: Int {
  letter         | "か"        | 1
  accent         | "\u{3099}"  | 1
  many_accents   | "\u{3099}"  | 600
  spacing_accent | "\u{903}"   | 1
  prefix         | "\u{600}"   | 1
  no_width       | "\u{200b}"  | 1
  joiner         | "\u{200d}"  | 1
  emoji          | "😀"        | 1
  half_flag      | "\u{1f1ef}" | 1
  jamo_first     | "\u{1100}"  | 1
  jamo_vowel     | "\u{1161}"  | 1
  line_break     | "\n"        | 1
}

type Pieces = List<Piece> where it.size <= 6

fn joined(pieces: [Piece]) -> Text { pieces.map(piece => piece.text.repeat(piece.count)).join("") }

// Deletes the first `divider`, which brings together what may be two parts of one character. Then
// it quotes each cell, and each pair.
fn quote_all_without(divider: Str, ed: scenarios.TestClient, book: Str) {
  office = Office { book, ed, ann: ed, bo: ed, ann_id: "" }
  for page in 1..=ed.get(book).int_at("pages") {
    row = office.cells_on(page).find(divider) else continue
    _ = office.accept(office.correct(page, fix(1, row + 1, divider, "")))
    break
  }

  for page in 1..=ed.get(book).int_at("pages") {
    cells = office.cells_on(page)
    version = ed.get("{book}/pages/{page}").int_at("version")
    for row, cell in cells {
      pair = cells[row..].first_items(2).join("")
      var fixes: List<Fix> = [fix(1, row + 1, cell, "x")]
      if pair.char_count() <= 1_000 { fixes.push(fix(1, row + 1, pair, "x")) }
      expect office.send(ed, page, fixes, version).status() == 201
    }
  }
}

test "whatever a page shows can be quoted" (first: Pieces, second: Pieces) {
  scenarios.run(main.main, () => {
    (ed, text) = (sign_up("ed"), "あ{joined(first)}・{joined(second)}")
    created = ed.post("/books", book_json(text, rows: 20, columns: 1))
    if created.status() != 201 {
      expect refusal(created) == "400 unprintable"
      return
    }

    quote_all_without("・", ed, "/books/{created.text_at("id")}")
  })
}

test "a book that was saved with invisible cells can all be quoted" (
  first: Pieces,
  second: Pieces,
) {
  text = "あ{joined(first)}\u{2060}{joined(second)}"

  // The earlier build refused these too, though its stand-in wouldn't.
  if characters.split(text).any(character => character.char_count() > 1_000) { return }
  earlier_build.run(() => {
    ed = sign_up("ed")
    book = add_book(ed, text, rows: 20, columns: 1)
    earlier_build.upgrade()
    quote_all_without("\u{2060}", ed, book)
  })
}
