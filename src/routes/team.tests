import server/scenarios
import ../earlier_build
import ../main
import ../scenes { add_book, hire, invite, open_office, refusal, sign_up }

with scenarios

test "a proofreader sees a book only while they're in its team" {
  scenarios.run(main.main, () => {
    (ed, ann) = (sign_up("ed"), sign_up("ann"))
    book = add_book(ed, "あ")
    id = hire(ed, book, "ann")
    expect ann.get("{book}/text").body == "あ" and ann.get("{book}/team").int_at("team.size") == 2
    expect ann.get("/books").text_at("books.0.role") == "proofreader"

    expect ed.delete("{book}/team/{id}").status() == 204
    expect ann.get("{book}/text").status() == 404 and ann.get("/books").int_at("books.size") == 0
  })
}

test "only the editor chooses the team, and they stay in it" {
  scenarios.run(main.main, () => {
    (ed, ann, bo) = (sign_up("ed"), sign_up("ann"), sign_up("bo"))
    book = add_book(ed, "あ")
    editor = ed.get("{book}/team").text_at("team.0.id")
    _ = hire(ed, book, "ann")
    expect refusal(invite(ann, book, "bo")) == "403 not_editor"
    expect refusal(ann.delete("{book}/team/{editor}")) == "403 not_editor"
    expect invite(bo, book, "bo").status() == 404
    expect refusal(invite(ed, book, "cy")) == "422 unknown_member"
    expect refusal(invite(ed, book, "ed")) == "409 already_in_team"
    expect refusal(ed.delete("{book}/team/{editor}")) == "409 is_editor"
  })
}

test "an email address is a name like any other, whenever its member signed up" {
  earlier_build.run(() => {
    signs_up_first = each(true, false)
    if not signs_up_first { earlier_build.upgrade() }
    names = ["kiyo@example.com", "田中@校正部", "kiyo@"]
    (ed, readers) = (sign_up("ed"), names.map(name => sign_up(name)))
    if signs_up_first { earlier_build.upgrade() }

    book = add_book(ed, "あ\u{c}い\u{c}う")
    for index, name in names {
      expect invite(ed, book, name).status() == 201
      expect readers[index].post("{book}/claims", "").int_at("number") == index + 1
    }

    expect refusal(invite(ed, book, "KIYO@Example.com")) == "409 already_in_team"
    expect refusal(invite(ed, book, "nobody@example.com")) == "422 unknown_member"
  })
}

test "leaving one team doesn't lose the reply to a claim in another" {
  scenarios.run(main.main, () => {
    (office, sam) = (open_office("あいうえおかき"), sign_up("sam"))
    ann = office.ann.with_header("idempotency-key", "k")
    first = ann.post("{office.book}/claims", "")

    other = add_book(sam, "ん")
    _ = sam.delete("{other}/team/{hire(sam, other, "ann")}")
    expect ann.post("{office.book}/claims", "").body == first.body
  })
}

test "a team has at most 200 people" {
  set_time_limit(120s)
  scenarios.run(main.main, () => {
    ed = sign_up("ed")
    book = add_book(ed, "あ")
    for number in 1..=200 { _ = sign_up("reader{number}") }
    for number in 1..200 { _ = hire(ed, book, "reader{number}") }
    expect refusal(invite(ed, book, "reader200")) == "409 team_full"
  })
}
