// Runs generated work on the server and on a plain model, which is written from SPEC.md and calls
// none of the server's code. The model gives each character an identity, and so needs no offsets.
// Its text has few kinds of character, so that a correction that slipped would often still match.
import json { Json }
import random
import server/scenarios { kill, start }
import ./main
import ./scenes { Office, fix, open_office }

data Letter { id: Int, text: Text }
data Mark { path: Text, about: List<Int>, replacement: List<Text>, status: Text = "pending" }

data Model {
  text: List<Letter> = [],
  next_id: Int = 0,
  marks: List<Mark> = [],
  approved: Map<Int, List<Text>> = Map(),  // what was on each approved page, by its index
}

fn Model.letters(edit self, texts: [Text]) -> List<Letter> {
  @next_id += texts.size
  List.filled_by(texts.size, index => Letter { id: @next_id - index, text: texts[index] })
}

// Three cells to a column, and two columns to a page.
fn Model.pages(self) -> List<List<List<Letter>>> {
  var columns = List<List<Letter>>(), column = List<Letter>()
  for letter in @text {
    column.push(letter)
    if letter.text == "\n" {
      columns.push(replace(edit column, []))
    } else if column.size == 4 {
      good = [3, 2, 1].filter(at => column[at - 1].text != "「" and column[at].text != "。")
      carried = column.split_off(good.first() else 3)
      columns.push(replace(edit column, carried))
    }
  }

  if not column.is_empty() { columns.push(column) }
  columns.chunks(2).map(page => copy page)
}

fn joined(letters: [Letter]) -> Text { letters.map(letter => letter.text).join("") }

// The page, column and row of a character.
fn Model.place_of(self, id: Int) -> (Int, Int, Int) {
  for page, columns in @pages() {
    for column, letters in columns {
      if letters.find_where(letter => letter.id == id) is some(row) {
        return (page + 1, column + 1, row + 1)
      }
    }
  }

  panic("a pending correction's characters are in the text")
}

fn Model.pending(self) -> List<Mark> { @marks.filter(mark => mark.status == "pending") }

fn Model.decide(edit self, path: Str, status: Str) {
  for edit mark in @marks {
    if mark.path == path { mark.status = status }
  }
}

fn Model.accept(edit self, accepted: Mark) {
  var text = List<Letter>()
  added = @letters(accepted.replacement)
  for letter in @text {
    if letter.id == accepted.about[0] { text.extend(added) }
    if not accepted.about.has(letter.id) { text.push(letter) }
  }

  @text = text
  @decide(accepted.path, "accepted")
  for mark in @pending() {
    if mark.about.any(id => accepted.about.has(id)) { @decide(mark.path, "conflict") }
  }

  pages = @pages()
  @approved.retain((index, seen) => pages.get(index) is some(page) and page.map(joined) == seen)
}

table Piece  | text: Str {
  a          | "あ"
  variant    | "葛\u{e0100}"
  stop       | "。"
  opening    | "「"
  line_break | "\n"
}

type Pieces = List<Piece> where it.size <= 8
type Length = Int where 1 <= it <= 7

// A u8 chooses among whatever there is at the time.
type Step = propose(u8, Length, Pieces) | accept(u8) | reject(u8) | approve(u8) | crash
type Steps = List<Step> where it.size <= 16

fn Model.propose(edit self, office: Office, at: Int, length: Int, pieces: [Piece]) {
  quoted = @text[at..].first_items(length)
  replacement = pieces.map(piece => copy piece.text)
  if replacement.join("") == joined(quoted) { return }

  (page, column, row) = @place_of(quoted[0].id)
  version = office.ed.get("{office.book}/pages/{page}").int_at("version")
  reply =
    office.send(office.ed, page, [fix(column, row, joined(quoted), replacement.join(""))], version)
  path = "{office.book}/corrections/{reply.text_at("ids.0")}"
  @marks.push(Mark { path, about: quoted.map(letter => letter.id), replacement })
}

fn Model.approve(edit self, office: Office, index: Int) {
  if @approved.has(index) { return }
  version = office.claim_page(office.ann, index + 1).int_at("version")
  expect office.approve(office.ann, index + 1, version).status() == 204
  @approved[index] = @pages()[index].map(joined)
}

fn Model.run(edit self, office: Office, step: Step) {
  pending = @pending()
  match step {
    :propose(choice, length, pieces) => @propose(office, Int(choice) % @text.size, length, pieces)
    :accept(choice) => if not pending.is_empty() {
      mark = pending[Int(choice) % pending.size]
      would_be_empty = mark.about.size == @text.size and mark.replacement.is_empty()
      expect office.accept(mark.path).status() == if would_be_empty { 422 } else { 200 }
      if not would_be_empty { @accept(mark) }
    }
    :reject(choice) => if not pending.is_empty() {
      mark = pending[Int(choice) % pending.size]
      expect office.ed.post("{mark.path}/reject", "").status() == 204
      @decide(mark.path, "rejected")
    }
    :approve(choice) => @approve(office, Int(choice) % @pages().size)
    :crash => {
      kill()
      start([])
    }
  }
}

data ShownColumn is Json { cells: List<Text>, line_break: Text = "" }

fn Model.compare(self, office: Office) {
  expect office.text() == joined(@text)
  (pages, statuses) = (@pages(), office.statuses())
  expect statuses.size == pages.size
  corrected = @pending().map(mark => @place_of(mark.about[0]).0)
  for index, page in pages {
    reply = office.ann.get("{office.book}/pages/{index + 1}")
    shown = json.decode<List<ShownColumn>>(reply.json_at("columns"))
    expect shown.map(column => column.cells.join("") + column.line_break) == page.map(joined)
    expect statuses[index]
      == if @approved.has(index) {
        "approved"
      } else if corrected.has(index + 1) {
        "corrected"
      } else {
        "queued"
      }
  }

  for mark in @marks {
    shown = office.ann.get(mark.path)
    expect shown.text_at("status") == mark.status
    if mark.status == "pending" {
      expect (shown.int_at("at.page"), shown.int_at("at.column"), shown.int_at("at.row"))
        == @place_of(mark.about[0])
    }
  }
}

with scenarios

// Returns the model as it ended.
fn run_both(steps: [Step]) -> Model {
  var model = Model {}
  scenarios.run(main.main, () => {
    text = "ああああ。あ「あああ\nああああああああ。\nあ"
    model.text = model.letters(text.char_list().map(character => "{character}"))
    office = open_office(text)
    for index in 0..model.pages().size - 1 { model.approve(office, index) }
    for step in steps {
      model.run(office, step)
      model.compare(office)
    }
  })

  model
}

test "the server agrees with a plain model" (steps: Steps) {
  set_time_limit(120s)
  _ = run_both(steps)
}

// Short generated runs seldom have many corrections pending at once.
test "the server agrees with the model through a long, busy run" {
  set_time_limit(120s)
  var rng = random.new(each(1, 2, 3)), steps = List<Step>()
  for _ in 0..100 {
    choice = u8(rng.below(256))
    pieces = List.filled_by(rng.below(7), _ => Piece.all[max(0, rng.below(9) - 4)])
    steps.push(match rng.below(20) {
      0..=8 => :propose(choice, 1 + rng.below(4), pieces)
      9..=13 => :accept(choice)
      14 => :reject(choice)
      15 => :crash
      else => :approve(choice)
    })
  }

  statuses = run_both(steps).marks.map(mark => mark.status)
  expect statuses.has("accepted") and statuses.has("conflict")
}
