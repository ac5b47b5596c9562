import tasks
import server/scenarios { kill, start, wait }
import ../main
import ../scenes { Office, fix, hire, open_office, refusal, sign_up, with_book }

with scenarios

fn with_three_pages(scene: fn(Office)) {
  scenarios.run(main.main, () => scene(open_office("あいうえおかきくけこさしすせ")))
}

test "pages are handed out in order, until the queue is empty" {
  with_three_pages(office => {
    Office { book, ann, bo, .. } = office
    expect office.claim_page(bo, 2).text_at("columns.0.cells.0") == "き"
    expect ann.post("{book}/claims", "").int_at("number") == 1
    expect ann.get("{book}/pages?status=queued").json_at("pages")
      == `[{"number":3,"version":1,"status":"queued"}]`
    expect ann.post("{book}/claims", "").int_at("number") == 3
    expect refusal(bo.post("{book}/claims", "")) == "409 queue_empty"
    expect office.claim_page(bo, 4).status() == 404
  })
}

test "only its holder approves a page, and only the version that it has" {
  with_three_pages(office => {
    expect refusal(office.approve(office.ann, 1)) == "409 not_held"
    _ = office.claim_page(office.ann, 1)
    expect refusal(office.approve(office.bo, 1)) == "409 not_held"
    expect refusal(office.approve(office.ann, 1, version: 2)) == "409 page_changed"
    expect office.approve(office.ann, 1).status() == 204
    expect office.statuses() == ["approved", "queued", "queued"]
    expect office.bo.get("{office.book}/pages/1").text_at("reader") == office.ann_id
    expect refusal(office.claim_page(office.bo, 1)) == "409 page_approved"
  })
}

test "a mistaken approval is taken back, and a conflict can then be sent again" {
  with_book("我輩は犬である", office => {
    Office { book, ed, ann, bo, .. } = office
    hers = office.correct(1, fix(1, 3, "は犬", "は猫"))
    _ = office.revise(1, fix(1, 1, "我輩は", "吾輩は"))
    office.approve_pages(bo, [1])
    expect ann.get(hers).text_at("status") == "conflict"
    expect ed.get(book).json_at("finished") == "true"

    expect office.take_back(sign_up("sam"), 1, version: 2).status() == 404
    expect refusal(office.take_back(ann, 1, version: each(1, 2))) == "403 not_approver"
    expect office.take_back(bo, 1, version: 2).status() == 204
    if each(true, false) {
      kill()
      start([])
    }

    expect ed.get("{book}/pages").json_at("pages") == `[{"number":1,"version":2,"status":"queued"}]`
    expect ed.get(book).json_at("finished") == "false"
    expect refusal(office.take_back(bo, 1, version: 2)) == "409 not_approved"
    _ = office.accept(office.correct(1, fix(1, 3, "は犬", "は猫")))
    expect office.text() == "吾輩は猫である"
  })
}

test "an approval that has moved is taken back by its new number and version" {
  with_book("一\u{c}二", office => {
    Office { book, ed, bo, .. } = office
    office.approve_pages(bo, [2])
    _ = office.accept(office.correct(1, fix(1, 1, "一", "序\u{c}一")))
    path = office.propose(3, fix(1, 1, "二", "三"))
    pending = ed.get(path).body

    expect refusal(office.take_back(bo, 2)) == "409 not_approved"
    expect refusal(office.take_back(bo, 3)) == "409 page_changed"
    expect bo.delete("{book}/pages/3/approval").status() == 400
    expect office.take_back(bo, 4, version: 2).status() == 404
    expect office.take_back(ed, 3, version: 2).status() == 204
    expect office.statuses() == ["queued", "queued", "corrected"]
    expect ed.get(path).body == pending
  })
}

test "its approver takes an approval back only while they're in the team" {
  with_book("春", office => {
    Office { book, ed, ann, .. } = office
    office.approve_pages(ann, [1])
    _ = ed.delete("{book}/team/{office.ann_id}")
    expect office.take_back(ann, 1).status() == 404 and office.statuses() == ["approved"]

    _ = hire(ed, book, "ann")
    expect office.take_back(ann, 1).status() == 204
    expect office.statuses() == ["queued"] and office.version_of(1) == 1
  })
}

test "of two who take an approval back at once, one does, and no claim is lost to the other" {
  with_three_pages(office => {
    office.approve_pages(office.bo, [1])
    replies = simulate(only: [], () => {
      tasks.map_index(3, index => match index {
        0 => office.take_back(office.bo, 1)
        1 => office.claim_page(office.ann, 1)
        else => office.take_back(office.ed, 1)
      })
    })

    expect [replies[0].status(), replies[2].status()].sorted() == [204, 409]
    expect office.statuses()[0] == if replies[1].status() == 200 { "claimed" } else { "queued" }
  })
}

test "a claim lapses after a day, but still serves until someone else takes the page" {
  with_three_pages(office => {
    for page in 1..=3 { _ = office.claim_page(office.ann, page) }
    wait(23h)
    expect refusal(office.claim_page(office.bo, 1)) == "409 page_claimed"
    expect office.claim_page(office.ann, 3).status() == 200
    wait(1h)
    expect office.statuses() == ["queued", "queued", "claimed"]
    expect office.bo.post("{office.book}/claims", "").int_at("number") == 1
    expect refusal(office.approve(office.ann, 1)) == "409 not_held"
    expect office.approve(office.ann, 2).status() == 204
  })
}

test "a page is given back by its holder or the editor" {
  with_three_pages(office => {
    Office { book, ed, ann, bo, .. } = office
    for page in 1..=3 { _ = office.claim_page(ann, page) }
    expect ann.delete("{book}/pages/1/claim").status() == 204
    expect ed.delete("{book}/pages/2/claim").status() == 204
    expect refusal(bo.delete("{book}/pages/3/claim")) == "409 not_held"
    expect office.statuses() == ["queued", "queued", "claimed"]
  })
}

test "a proofreader who is removed loses their claims, and their approvals stand" {
  with_three_pages(office => {
    ann = office.ann.with_header("idempotency-key", "k")
    _ = office.claim_page(ann, 1)
    office.approve_pages(office.ann, [2])
    _ = office.claim_page(office.bo, 3)
    _ = office.ed.delete("{office.book}/team/{office.ann_id}")
    expect office.statuses() == ["queued", "approved", "claimed"]
    expect not office.claim_page(ann, 1).contains("あ")
  })
}

test "proofreaders who ask at the same time never get the same page" {
  with_three_pages(office => {
    readers = [office.ann, office.bo, office.ann, office.bo]
    replies = simulate(only: [], () => {
      tasks.map_index(4, index => readers[index].post("{office.book}/claims", ""))
    })

    given = replies.filter(reply => reply.status() == 200).map(reply => reply.int_at("number"))
    expect given.sorted() == [1, 2, 3]
  })
}
