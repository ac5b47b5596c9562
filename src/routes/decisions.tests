import json
import tasks
import server/scenarios { wait }
import ../earlier_build
import ../main
import ../scenes { Fix, Office, fix, open_office, refusal, with_book }

with scenarios

// あいう|えおか, then きくけ|こ\n, then さしす|せそ.
const text = "あいうえおかきくけこ\nさしすせそ"

fn with_three_pages(scene: fn(Office)) { scenarios.run(main.main, () => scene(open_office(text))) }

fn approve_all(office: Office) {
  while office.statuses().has("queued") {
    page = office.bo.post("{office.book}/claims", "")
    expect office.approve(office.bo, page.int_at("number"), page.int_at("version")).status() == 204
  }
}

// A page, a correction to it, and the pages that change.
fn disturbances() -> List<(Int, Fix, List<Int>)> {
  [
    (1, fix(1, 1, "あ", "亜"), [1]),
    (1, fix(1, 1, "あ", "ああ"), [1, 2]),  // The paragraph's last column takes up the slack.
    (2, fix(1, 1, "き", "。"), [1, 2]),    // The 。 pulls か off the page before.
    (2, fix(2, 1, "こ", "こここ"), [2]),
    (2, fix(2, 1, "こ", "ここここ"), [2, 3, 4]),
    (3, fix(2, 2, "そ", "そ\n"), [3]),
  ]
}

test "only the pages that a correction disturbs are reopened" {
  with_three_pages(office => {
    approve_all(office)
    (page, wanted, changed) = disturbances()[each(0..disturbances().size)]
    expect office.revise(page, wanted).json_at("changed_pages") == json.encode(copy changed)
    for index, status in office.statuses() {
      expect status == if changed.has(index + 1) { "queued" } else { "approved" }
    }
  })
}

test "a book is finished once every page is approved and no correction is pending" {
  with_three_pages(office => {
    path = office.correct(2, fix(1, 1, "き", "木"))
    approve_all(office)
    office.approve_pages(office.bo, [2])
    expect office.ed.get(office.book).json_at("finished") == "false"
    _ = office.accept(path)
    expect office.ed.get(office.book).int_at("approved_pages") == 2
    expect office.ed.get(office.book).json_at("finished") == "false"
    approve_all(office)
    expect office.ed.get(office.book).json_at("finished") == "true"
  })
}

test "a pending correction moves with its characters, or is returned as a conflict" {
  with_three_pages(office => {
    later = office.correct(3, fix(1, 1, "さ", "差"))
    clashing = office.correct(2, fix(1, 1, "きく", "菊"))
    reflow = office.revise(1, Fix { ..fix(2, 1, "えおかき", ""), later_versions: [1] })
    expect clashing.ends_with(reflow.text_at("conflicts.0"))
      and reflow.int_at("conflicts.size") == 1
    expect office.ann.get(clashing).text_at("status") == "conflict"
    expect refusal(office.accept(clashing)) == "409 not_pending"
    expect office.ann.get(later).json_at("at") == `{"page":2,"column":1,"row":1}`
    expect office.statuses() == ["queued", "corrected"]
    expect office.accept(later).status() == 200 and office.text() == "あいうくけこ\n差しすせそ"
  })
}

test "two corrections that fill one gap from its two sides don't conflict" {
  with_book("猫ある", office => {
    first = office.propose(1, fix(1, 1, "猫", "猫で"))
    second = office.propose(1, fix(1, 2, "あ", "であ"))
    expect office.accept(first).json_at("conflicts") == "[]"
    expect office.ed.get(second).text_at("status") == "pending"
    expect office.ed.get(second).json_at("at") == `{"page":1,"column":1,"row":3}`
    expect office.accept(second).status() == 200 and office.text() == "猫でである"
  })
}

test "a page that changes while it's held has to be read again" {
  with_three_pages(office => {
    for page in 2..=3 { _ = office.claim_page(office.bo, page) }
    _ = office.revise(1, fix(1, 1, "あ", "ああ"))
    expect refusal(office.approve(office.bo, 2)) == "409 page_changed"
    expect office.approve(office.bo, 2, version: 2).status() == 204

    // Page 3 looks as it did, though it's now further into the text.
    _ = office.accept(office.path_of(office.send(office.bo, 3, [fix(1, 2, "し", "死")])))
    expect office.text() == "ああいうえおかきくけこ\nさ死すせそ"
  })
}

test "a quote that runs on to a page that has since changed is refused" {
  scenarios.run(main.main, () => {
    office = open_office("ありがと。", rows: 3, columns: 1)
    _ = office.claim_page(office.ann, 1)
    expect office.revise(2, fix(1, 1, "と", "とう")).json_at("changed_pages") == "[2]"

    // Ann saw the same mistake. Her page is unchanged, and her quote still matches.
    var late = fix(1, 3, "がと", "がとう")
    expect refusal(office.send(office.ann, 1, [late])) == "409 page_changed"
    late.later_versions = [1]
    expect refusal(office.send(office.ann, 1, [late])) == "409 page_changed"

    // She may quote the next page once she has read it again.
    late.later_versions = [2]
    expect office.send(office.ann, 1, [late]).status() == 201
  })
}

test "a page that goes and comes back is a new one" {
  with_three_pages(office => {
    _ = office.claim_page(office.bo, 3)
    expect office.revise(3, fix(1, 1, "さしすせそ", "")).int_at("pages") == 2
    expect office.version_of(2) == 1
    _ = office.revise(2, fix(2, 2, "\n", "\nさしすせそ"))
    expect refusal(office.approve(office.bo, 3)) == "409 not_held"
    _ = office.claim_page(office.bo, 3)
    expect refusal(office.approve(office.bo, 3)) == "409 page_changed"
  })
}

test "two halves of a flag that a correction brings together stay in two cells" {
  scenarios.run(main.main, () => {
    (left, right) = ("\u{1f1ef}", "\u{1f1f5}")
    office = open_office("{left}あ{right}い")
    later = office.correct(1, fix(1, 3, right, "う"))
    _ = office.revise(1, fix(1, 2, "あ", ""))
    expect office.ed.get("{office.book}/pages/1").int_at("columns.0.cells.size") == 3
    both = office.send(office.ed, 1, [fix(1, 1, "{left}{right}", "")], version: 2)
    expect both.status() == 201
    expect office.accept(later).text_at("conflicts.0") == both.text_at("ids.0")
    expect office.text() == "{left}うい"
  })
}

test "a combining mark that's left in a cell of its own can be corrected" {
  earlier_build.run(() => {
    office = open_office("か\u{200b}\u{3099}い")
    earlier_build.upgrade()
    _ = office.revise(1, fix(1, 2, "\u{200b}", ""))
    fixes = [fix(1, 2, "\u{3099}", ""), fix(1, 1, "か\u{3099}", "が")]
    reply = office.send(office.ed, 1, fixes, version: 2)
    expect reply.status() == 201
    _ = office.accept(office.path_of(reply, 1))
    expect office.text() == "がい"
  })
}

test "a rejected correction changes nothing, and its page is queued again" {
  with_three_pages(office => {
    path = office.correct(1, Fix { ..fix(1, 1, text, ""), later_versions: [1, 1] })
    for verb in ["accept", "reject"] {
      expect refusal(office.ann.post("{path}/{verb}", "")) == "403 not_editor"
    }

    expect refusal(office.accept(path)) == "422 book_empty"
    expect office.ed.post("{path}/reject", "").status() == 204
    expect refusal(office.accept(path)) == "409 not_pending"
    expect office.ed.get(path).text_at("status") == "rejected"
    expect office.text() == text and office.statuses()[0] == "queued"
  })
}

test "an approval that races with a correction never covers the new page" {
  with_three_pages(office => {
    path = office.correct(1, fix(1, 1, "あ", "ああ"))
    _ = office.claim_page(office.bo, 2)
    _ = simulate(only: [], () => {
      tasks.map_index(3, i => if i == 0 {
        office.approve(office.bo, 2)
      } else {
        office.accept(path)
      })
    })

    expect office.statuses()[1] != "approved" and office.text() == "あ{text}"
  })
}

// This runs many times, with a crash, a power loss, a full disk or a failed sync at each write.
test "whatever fails, a correction is made wholly and once, or not at all" {
  with_three_pages(office => {
    paths = [office.correct(1, fix(1, 1, "あ", "ああ")), office.correct(3, fix(1, 1, "さ", "差"))]
    office.approve_pages(office.bo, [2])
    replies = simulate(() => tasks.map_index(2, index => office.accept(paths[index])))

    // A write goes on after its connection is lost, so let any that's still being saved finish.
    wait(1m)
    is_made = paths.map(path => office.ed.get(path).text_at("status") == "accepted")
    for index, reply in replies {
      if reply.end is :status(200) { expect is_made[index] }
    }

    expect office.text().starts_with("ああ") == is_made[0]
      and office.text().contains("差") == is_made[1]
    expect (office.statuses()[1] == "approved") == not is_made[0]

    // An editor who got no reply tries again.
    for index, path in paths {
      expect office.accept(path).status() == if is_made[index] { 409 } else { 200 }
    }

    expect office.text() == "ああいうえおかきくけこ\n差しすせそ"
  })
}
