// These tests break each rule in `State.rules` on purpose. The routes never do, so nothing else
// would notice if a rule were weakened.

const format = Format { rows: 1, columns: 1, may_not_begin: Set(), may_not_end: Set() }

// Ed's book "b", which Ann and Bo proofread.
fn sample() -> State {
  var state = State {}
  state.books.put("b", Book { title: "猫", format })
  state.team.put(("b", "ed"), Teammate { name: "ed", role: :editor })
  for name in ["ann", "bo"] {
    state.team.put(("b", name), Teammate { name, role: :proofreader })
  }

  state.pages.put(("b", 1), PageRow { columns: [["あ"]], version: 1 })
  state
}

fn is_allowed(user_id: Str, make_edit: fn(edit State)) -> Bool {
  before = sample()
  var after = copy before, tx = saved_state.fake_tx(user_id, Moment.epoch())
  make_edit(edit after)
  saved_state.run_rules(before, after, edit tx)
  tx.broken_rule is none
}

fn State.rewrite(edit self, number: Int) {
  _ = @pages.update(("b", number), page => {
    page.columns = [["ん"]]
    page.version += 1
  })
}

test "only a book's editor changes its text, its settings or its team" {
  user = each("ed", "ann", "sam")
  expect is_allowed(user, state => state.rewrite(1)) == (user == "ed")
  expect is_allowed(user, state => state.pages.remove(("b", 1))) == (user == "ed")
  expect is_allowed(user, state => state.books.put("b", Book { title: "犬", format }))
    == (user == "ed")
  expect is_allowed(user, state => state.team.remove(("b", "bo"))) == (user == "ed")
}
