import server/scenarios { anonymous, kill, start }
import ../main
import ../scenes { add_book, book_json, fix, open_office, refusal, sign_up }

with scenarios

test "a book is laid out in pages, which outlast a crash" {
  scenarios.run(main.main, () => {
    ed = sign_up("ed")
    book = add_book(ed, "猫である。\n」葛\u{e0100}")
    kill()
    start([])
    expect ed.get(book).int_at("pages") == 2 and ed.get(book).text_at("may_not_begin") == "。」"
    expect ed.get("{book}/pages/1").json_at("columns")
      == `[{"cells":["猫","で","あ"],"breaks_rule":false},`
        + `{"cells":["る","。"],"line_break":"\n","breaks_rule":false}]`
    expect ed.get("{book}/pages/2").json_at("columns")
      == "[\{\"cells\":[\"」\",\"葛\u{e0100}\"],\"breaks_rule\":true}]"
    expect ed.get("{book}/text").body == "猫である。\n」葛\u{e0100}"
    for number in [0, 3] { expect ed.get("{book}/pages/{number}").status() == 404 }
  })
}

test "a book that can't be set is refused" {
  scenarios.run(main.main, () => {
    ed = sign_up("ed")
    expect refusal(ed.post("/books", book_json(""))) == "422 book_empty"
    expect refusal(ed.post("/books", book_json("あ\tい"))) == "400 unprintable"
    expect refusal(ed.post("/books", book_json("\n".repeat(10_001)))) == "422 book_too_large"
    expect ed.post("/books", book_json("あ", rows: 0)).status() == 400
    expect ed.post("/books", book_json("あ", columns: 101)).status() == 400
    expect ed.get("/books").int_at("books.size") == 0
  })
}

test "a byte order mark that begins a manuscript is dropped" {
  scenarios.run(main.main, () => {
    office = open_office("\u{feff}吾輩は猫", rows: 4, columns: 1)
    expect office.ed.get(office.book).int_at("pages") == 1
    expect office.cells_on(1) == ["吾", "輩", "は", "猫"] and office.text() == "吾輩は猫"
    expect refusal(office.ed.post("/books", book_json("\u{feff}"))) == "422 book_empty"
  })
}

test "a book with any other invisible character is refused, and its first fault is named" {
  scenarios.run(main.main, () => {
    ed = sign_up("ed")
    cases: List<(Text, Text)> = [
      ("吾輩は猫\u{200b}。", "U+200B at line 1, character 5"),
      ("\u{feff}\u{feff}猫", "U+FEFF at line 1, character 1"),
      ("\u{feff}一\r\n\n葛\u{e0100}城\u{2028}\u{200b}", "U+2028 at line 3, character 3"),
      ("\u{feff}一\r\n\n葛\u{e0100}城\t\u{200b}", "U+0009 at line 3, character 3"),
      ("あ\rい", "U+000D at line 1, character 2"),
      ("あ\n\u{301}", "U+0301 at line 2, character 1"),
      ("\u{feff}\u{e0100}\u{3099}\t", "U+E0100 at line 1, character 1"),
      ("あ𠮷{"\u{3099}".repeat(1_000)}\t", "U+20BB7 at line 1, character 2"),
    ]

    for (text, place) in cases {
      reply = ed.post("/books", book_json(text, rows: 4, columns: 1))
      expect refusal(reply) == "400 unprintable" and reply.text_at("field") == "text"
      expect reply.text_at("message").contains("{place} ")
    }

    expect ed.get("/books").int_at("books.size") == 0
  })
}

test "a space takes a cell, and a selector, an accent or a joiner shares its character's" {
  scenarios.run(main.main, () => {
    cells: List<Text> = ["\u{3000}", "葛\u{e0100}", "か\u{3099}", "👩\u{200d}👧"]
    office = open_office(cells.join(""), rows: 4, columns: 1)
    expect office.ed.get(office.book).int_at("pages") == 1 and office.cells_on(1) == cells
  })
}

test "a title and each list are taken up to their limits" {
  scenarios.run(main.main, () => {
    ed = sign_up("ed")
    (extra, status) = each((0, 201), (1, 400))
    expect ed.post("/books", book_json("あ", title: "猫".repeat(200 + extra))).status() == status
    for list in ["。」", "「"] {
      body = book_json("あ").replace(list, "。".repeat(1_000 + extra))
      expect ed.post("/books", body).status() == status
    }
  })
}

test "a character that's too long to quote is refused" {
  scenarios.run(main.main, () => {
    longest = "あ" + "\u{3099}".repeat(999)
    office = open_office(longest)
    expect office.send(office.ed, 1, [fix(1, 1, longest, "あ")]).status() == 201
    expect refusal(office.ed.post("/books", book_json("{longest}\u{3099}"))) == "400 unprintable"
  })
}

test "a stranger can't find a book" {
  scenarios.run(main.main, () => {
    (book, stranger) = (add_book(sign_up("ed"), "あ"), sign_up("sam"))
    expect stranger.get("/books").int_at("books.size") == 0
    for path in [book, "{book}/text", "{book}/pages/1"] {
      expect stranger.get(path).status() == 404 and anonymous().get(path).status() == 401
    }
  })
}

test "an editor has at most 100 books, which are listed a part at a time" {
  scenarios.run(main.main, () => {
    ed = sign_up("ed")
    for _ in 0..100 { _ = add_book(ed, "あ") }
    expect refusal(ed.post("/books", book_json("あ"))) == "409 too_many_books"
    first = ed.get("/books?limit=70")
    expect first.int_at("books.size") == 70 and first.text_at("books.0.role") == "editor"
    expect ed.get("/books?from={first.text_at("next")}").int_at("books.size") == 30
  })
}

test "only its editor deletes a book, and their other books stay" {
  scenarios.run(main.main, () => {
    office = open_office("あい")
    (other, path) = (add_book(office.ed, "う"), office.correct(1, fix(1, 1, "あ", "亜")))
    expect refusal(office.ann.delete(office.book)) == "403 not_editor"
    expect office.ed.delete(office.book).status() == 204
    expect office.ed.get(office.book).status() == 404 and office.ed.get(path).status() == 404
    expect office.ann.get("/books").int_at("books.size") == 0
    expect office.ed.get("{other}/text").body == "う"
  })
}

test "a deleted book's page can't be read by repeating the request that claimed it" {
  scenarios.run(main.main, () => {
    office = open_office("あい")
    reader = [office.ann, office.ed][each(0, 1)].with_header("idempotency-key", "k")
    for _ in 0..2 { expect office.claim_page(reader, 1).contains("あ") }
    _ = office.ed.delete(office.book)
    expect refusal(office.claim_page(reader, 1)) == "404 not_found"
  })
}
