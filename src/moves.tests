// A page that only moves keeps its approval or its claim, at its new number.
import json { Json }
import tasks
import server/scenarios { Reply, wait }
import ./earlier_build { with_old_book }
import ./scenes { Fix, Office, fix, refusal, with_book }

with scenarios

data Move is Json { from: Int, to: Int }

fn outcome(reflow: Reply) -> Text {
  moves = json.decode<List<Move>>(reflow.json_at("moved_pages"))
  "{reflow.int_at("pages")} pages, changed {reflow.json_at("changed_pages")}, "
    + "moved [{moves.map(move => "{move.from}>{move.to}").join(" ")}]"
}

const seasons = "一二三四五六七八\u{c}春\u{c}夏\u{c}秋\u{c}冬"

test "a chapter gains a page and loses it again, and the later ones only move" {
  with_book(seasons, office => {
    Office { ann, bo, .. } = office
    office.approve_pages(office.ann, [1, 2])
    for page in 3..=4 {
      _ = office.claim_page(bo, page)
      wait(1h)
    }

    lapses = office.listed()[2..4].map(page => page.claimed_until)
    pending = office.propose(5, fix(1, 1, "冬", "雪"))
    expect outcome(office.revise(1, fix(2, 4, "八", "八九")))
      == "6 pages, changed [1,2], moved [2>3 3>4 4>5 5>6]"
    expect office.standings() == "queued queued approved:ann claimed:bo claimed:bo corrected"
    expect office.listed()[3..5].map(page => page.claimed_until) == lapses
    expect office.versions() == [2, 2, 2, 2, 2, 2]
    expect ann.get(pending).json_at("at") == `{"page":6,"column":1,"row":1}`
    expect ann.get(pending).int_at("written_at.page") == 5

    // What was written before the move lands on no page.
    expect refusal(office.approve(bo, 3)) == "409 not_held"
    expect refusal(office.approve(bo, 4)) == "409 page_changed"
    expect refusal(office.send(bo, 3, [fix(1, 1, "春", "雨")])) == "409 not_held"
    expect refusal(office.send(bo, 4, [fix(1, 1, "夏", "雨")])) == "409 page_changed"
    expect office.approve(bo, 4, version: 2).status() == 204

    expect office.claim_page(ann, 2).status() == 200
    expect outcome(office.revise(2, fix(1, 1, "九", "")))
      == "5 pages, changed [1], moved [3>2 4>3 5>4 6>5]"
    expect office.standings() == "queued approved:ann approved:bo claimed:bo corrected"
  })
}

test "a page break is inserted, quoted and deleted like a line break" {
  with_book("一\n二\u{c}三", office => {
    office.approve_pages(office.ann, [1, 2])
    inserted = office.revise(1, fix(1, 2, "\n", "\n\u{c}"))
    expect inserted.json_at("changed_pages") == "[1,2]"
    expect inserted.json_at("moved_pages") == `[{"from":2,"to":3}]`
    expect office.standings() == "queued queued approved:ann"

    doubling = office.propose(1, fix(1, 3, "\u{c}", "\u{c}\u{c}"))
    expect outcome(office.revise(1, fix(1, 3, "\u{c}", ""))) == "2 pages, changed [1], moved [3>2]"
    expect office.ed.get(doubling).text_at("status") == "conflict"
    expect office.standings() == "queued approved:ann"
  })
}

test "a page that gains or loses only a page break has changed" {
  with_book("一", office => {
    for wanted in [fix(1, 1, "一", "一\u{c}"), fix(1, 2, "\u{c}", "")] {
      office.approve_pages(office.ann, [1])
      expect outcome(office.revise(1, wanted)) == "1 pages, changed [1], moved []"
      expect office.standings() == "queued"
    }
  })
}

test "an approval isn't copied to a new page that looks the same" {
  with_book("春\u{c}夏\u{c}秋", office => {
    office.approve_pages(office.ann, [1, 2, 3])
    expect outcome(office.revise(2, fix(1, 1, "夏", "夏\u{c}夏")))
      == "4 pages, changed [3], moved [3>4]"
    expect office.standings() == "approved:ann approved:ann queued approved:ann"
    expect office.versions() == [1, 1, 2, 2]
  })
}

test "an approval doesn't stay behind when a page that looks the same takes its number" {
  with_book("春\u{c}夏\u{c}夏\u{c}秋", office => {
    office.approve_pages(office.ann, [3])
    expect outcome(office.revise(1, fix(1, 1, "春", "春\u{c}雨")))
      == "5 pages, changed [2], moved [2>3 3>4 4>5]"
    expect office.standings() == "queued queued queued approved:ann queued"
  })
}

test "a new page is unread and unheld, though it looks like the one that had its number" {
  with_book("春\u{c}夏\u{c}秋\u{c}", office => {
    office.approve_pages(office.ann, [2])
    _ = office.claim_page(office.bo, 3)
    expect outcome(office.revise(1, fix(1, 1, "春", "雨\u{c}夏\u{c}秋\u{c}雪")))
      == "6 pages, changed [1,2,3,4], moved [2>5 3>6]"
    expect office.standings() == "queued queued queued queued approved:ann claimed:bo"
    expect office.versions() == [2, 2, 2, 2, 2, 2]
  })
}

test "a page that a long quote repeats between two changed ones isn't seen to move" {
  with_book("春\u{c}夏\u{c}秋\u{c}冬", office => {
    office.approve_pages(office.ann, [1, 2, 3, 4])
    wanted = fix(1, 1, "春\u{c}夏\u{c}秋", "序\u{c}雨\u{c}夏\u{c}月")
    expect outcome(office.revise(1, Fix { ..wanted, later_versions: [1, 1] }))
      == "5 pages, changed [1,2,3,4], moved [4>5]"
    expect office.pages()[2] == "夏"
    expect office.standings() == "queued queued queued queued approved:ann"
  })
}

test "deleting the first of two pages that are alike ends the second's approval" {
  with_book("春\u{c}夏\u{c}夏\u{c}秋", office => {
    office.approve_pages(office.ann, [2])
    office.approve_pages(office.bo, [3])
    expect outcome(office.revise(2, fix(1, 1, "夏\u{c}", ""))) == "3 pages, changed [], moved [4>3]"
    expect office.standings() == "queued approved:ann queued" and office.version_of(2) == 1
  })
}

test "a claim that has lapsed moves too, and still serves until someone else takes the page" {
  with_book("春\u{c}夏", office => {
    _ = office.claim_page(office.bo, 2)
    wait(24h)
    expect outcome(office.revise(1, fix(1, 1, "春\u{c}", ""))) == "1 pages, changed [], moved [2>1]"
    expect office.standings() == "queued"
    expect office.approve(office.bo, 1, version: 2).status() == 204
  })
}

test "a quote that runs on to a page that has since moved is refused" {
  with_book("春\u{c}夏\u{c}夏の雨", office => {
    _ = office.claim_page(office.ann, 1)
    expect outcome(office.revise(2, fix(1, 1, "夏\u{c}", ""))) == "2 pages, changed [], moved [3>2]"
    expect refusal(office.send(office.ann, 1, [fix(1, 2, "\u{c}夏", "")])) == "409 page_changed"
  })
}

test "an approval that races with a move is only ever on the page that was read" {
  with_book("春\u{c}夏\u{c}秋", office => {
    path = office.propose(1, fix(1, 1, "春", "春\u{c}雨"))
    for page in 2..=3 { _ = office.claim_page(office.bo, page) }
    replies = simulate(only: [], () => {
      tasks.map_index(2, i => if i == 0 {
        office.approve(office.bo, 3)
      } else {
        office.accept(path)
      })
    })

    last = if replies[0].status() == 204 { "approved" } else { "claimed" }
    expect office.standings() == "queued queued claimed:bo {last}:bo"
  })
}

test "pages move in a saved book that has no page breaks" {
  with_old_book("一\n二\n三\n四\n五", approved: [1, 2, 3], office => {
    expect office.text() == "一\n二\n三\n四\n五" and office.versions() == [1, 1, 1]
    expect office.standings() == "approved:ann approved:ann approved:ann"
    expect outcome(office.revise(1, fix(1, 1, "一", "一\n上\n下")))
      == "4 pages, changed [1,2], moved [2>3 3>4]"
    expect office.standings() == "queued queued approved:ann approved:ann"
    expect office.versions() == [2, 2, 2, 2]
    expect outcome(office.revise(4, fix(1, 1, "五", "六"))) == "4 pages, changed [4], moved []"
  })
}
