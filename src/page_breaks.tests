// A form feed in a book's text ends a page.
import server/scenarios
import ./main
import ./scenes { Office, book_json, open_office, refusal, sign_up }

with scenarios

// Each page's columns, as JSON.
fn pages_of(text: Str) -> List<Text> {
  Office { book, ed, .. } = open_office(text, rows: 4, columns: 2)
  expect ed.get("{book}/text").body == text
  List.filled_by(ed.get(book).int_at("pages"), index => {
    ed.get("{book}/pages/{index + 1}").json_at("columns")
  })
}

test "a page break ends its page, and one that ends the text begins no other" {
  scenarios.run(main.main, () => {
    expect pages_of("吾輩は猫\u{c}名前\n\u{c}無い\u{c}") == [
      `[{"cells":["吾","輩","は","猫"],"page_break":true,"breaks_rule":false}]`,
      `[{"cells":["名","前"],"line_break":"\n","page_break":true,"breaks_rule":false}]`,
      `[{"cells":["無","い"],"page_break":true,"breaks_rule":false}]`,
    ]
  })
}

test "a page break adds no blank page after a full one" {
  scenarios.run(main.main, () => {
    expect pages_of("一二三四五六七八\r\n\u{c}九") == [
      `[{"cells":["一","二","三","四"],"breaks_rule":false},`
        + `{"cells":["五","六","七","八"],"line_break":"\r\n","page_break":true,"breaks_rule":false}]`,
      `[{"cells":["九"],"breaks_rule":false}]`,
    ]
  })
}

test "a page break at the start, or after another, makes a blank page" {
  scenarios.run(main.main, () => {
    blank = `[{"cells":[],"page_break":true,"breaks_rule":false}]`
    expect pages_of("\u{c}一\u{c}\u{c}\n二") == [
      blank,
      `[{"cells":["一"],"page_break":true,"breaks_rule":false}]`,
      blank,
      `[{"cells":[],"line_break":"\n","breaks_rule":false},{"cells":["二"],"breaks_rule":false}]`,
    ]
  })
}

test "the two lists treat a page break as any paragraph's end" {
  scenarios.run(main.main, () => {
    expect pages_of("あいう「\u{c}。") == [
      `[{"cells":["あ","い","う","「"],"page_break":true,"breaks_rule":true}]`,
      `[{"cells":["。"],"breaks_rule":true}]`,
    ]
  })
}

test "in a refusal, a page break counts as a character and doesn't end a line" {
  scenarios.run(main.main, () => {
    (text, place) = each(
      ("一\u{c}\u{301}", "U+0301 at line 1, character 3"),
      ("一\n二\u{c}三\t", "U+0009 at line 2, character 4"),
    )
    reply = sign_up("ed").post("/books", book_json(text, rows: 4))
    expect refusal(reply) == "400 unprintable" and reply.text_at("message").contains("{place} ")
  })
}

test "blank pages count toward the limit" {
  scenarios.run(main.main, () => {
    ed = sign_up("ed")
    expect ed.post("/books", book_json("\u{c}".repeat(5_000), rows: 4)).int_at("pages") == 5_000
    expect refusal(ed.post("/books", book_json("\u{c}".repeat(5_001), rows: 4)))
      == "422 book_too_large"
  })
}
