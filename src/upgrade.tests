// Work that was saved under looser rules opens as it was, and can be carried on.
import server/scenarios
import ./earlier_build { upgrade }
import ./scenes { Office, book_json, fix, open_office, refusal }

with scenarios

test "saved invisible characters keep their cells, and can be accepted and deleted" {
  earlier_build.run(() => {
    office = open_office("\u{feff}吾輩は猫", rows: 4, columns: 1)
    office.approve_pages(office.bo, [2])
    pending = office.correct(1, fix(1, 3, "輩", "\u{200b}"))

    upgrade()
    expect office.cells_on(1) == ["\u{feff}", "吾", "輩", "は"] and office.cells_on(2) == ["猫"]
    expect office.text() == "\u{feff}吾輩は猫" and office.statuses() == ["corrected", "approved"]
    expect office.accept(pending).json_at("changed_pages") == "[1]"
    expect office.statuses() == ["queued", "approved"]

    expect office.version_of(1) == 2
    expect office.revise(1, fix(1, 1, "\u{feff}", "")).int_at("pages") == 1
    expect office.text() == "吾\u{200b}は猫"
  })
}

test "a saved replacement keeps a byte order mark that it begins with" {
  earlier_build.run(() => {
    office = open_office("猫")
    pending = office.correct(1, fix(1, 1, "猫", "\u{feff}犬"))
    upgrade()
    expect office.accept(pending).status() == 200 and office.cells_on(1) == ["\u{feff}", "犬"]
  })
}

test "a pending correction stands, though it ran on to a page whose version it didn't name" {
  earlier_build.run(() => {
    office = open_office("吾輩は犬である", rows: 4, columns: 1)
    pending = office.correct(1, fix(1, 4, "犬で", "猫で"))
    upgrade()
    expect office.accept(pending).status() == 200 and office.text() == "吾輩は猫である"
  })
}

fn send_invisible(office: Office, is_book: Bool, key: Str) -> scenarios.Reply {
  ed = office.ed.with_header("idempotency-key", key)
  if is_book {
    ed.post("/books", book_json("犬\u{200b}"))
  } else {
    office.send(ed, 1, [fix(1, 1, "猫", "犬\u{200b}")])
  }
}

test "a repeat of a saved write gets its first reply, though its text would now be refused" {
  earlier_build.run(() => {
    (office, is_book) = (open_office("猫"), each(true, false))
    first = send_invisible(office, is_book, key: "first")
    upgrade()
    again = send_invisible(office, is_book, key: "first")
    expect again.status() == 201 and again.body == first.body
    expect refusal(send_invisible(office, is_book, key: "second")) == "400 unprintable"
  })
}
