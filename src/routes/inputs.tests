import server/scenarios
import ../main
import ../scenes { book_json, fix, open_office }

// The first and last of each run with Grapheme_Cluster_Break=Control, as Unicode lists them, less
// U+000C, which is a page break.
const controls: [(Int, Int)] = [
  (0x0, 0x9),
  (0xb, 0xb),
  (0xe, 0x1f),
  (0x7f, 0x9f),
  (0xad, 0xad),
  (0x61c, 0x61c),
  (0x180e, 0x180e),
  (0x200b, 0x200b),
  (0x200e, 0x200f),
  (0x2028, 0x202e),
  (0x2060, 0x206f),
  (0xfeff, 0xfeff),
  (0xfff0, 0xfffb),
  (0x13430, 0x1343f),
  (0x1bca0, 0x1bca3),
  (0x1d173, 0x1d17a),
  (0xe0000, 0xe001f),
  (0xe0080, 0xe00ff),
  (0xe01f0, 0xe0fff),
]

fn is_taken(text: Str) -> Bool {
  _ = characters_in("text", text) catch _ { return false }
  true
}

test "of all code points, just Unicode's controls are refused between two letters" {
  var misjudged = List<Int>()
  for code in 0..=0x10ffff {
    code_point = Char.of(u32(code)) else continue

    // CR has a class of its own, but without an LF it's no line break here.
    is_control = code_point == '\r' or controls.any(((first, last)) => first <= code <= last)
    if is_taken("あ{code_point}い") == is_control { misjudged.push(code) }
  }

  expect misjudged == []
}

// Each counts as one character of its line, whichever others are beside it.
table Cell | text: Str {
  letter   | "猫"
  space    | "\u{3000}"
  variant  | "葛\u{e0100}"
  voiced   | "か\u{3099}"
  prefixed | "\u{600}1"
  joining  | "あ\u{200d}"
  family   | "👩\u{200d}👧"
  flag     | "\u{1f1ef}\u{1f1f5}"
  blank    | "\u{3164}"
  new_page | "\u{c}"
}

type Cells = List<Cell> where it.size <= 5

fn spelled(cells: [Cell]) -> Text { cells.map(cell => cell.text).join("") }

data Line { cells: Cells, is_crlf: Bool }
type Lines = List<Line> where it.size <= 3

// Printable text: some whole lines, and the start of another.
data Passage { lines: Lines, rest: Cells }

fn Passage.text(self) -> Text {
  @lines.map(line => spelled(line.cells) + if line.is_crlf { "\r\n" } else { "\n" }).join("")
    + spelled(@rest)
}

data Control { run: u8, offset: u16 }

fn Control.code(self) -> Int {
  (first, last) = controls[Int(@run) % controls.size]
  first + Int(@offset) % (last - first + 1)
}

test "no control gets into a book or a replacement" (
  before: Passage,
  control: Control,
  after: Passage,
) with scenarios {
  scenarios.run(main.main, () => {
    office = open_office("あ")
    code_point = Char.of(u32(control.code())) else panic("a control is a code point")
    text = "{before.text()}{code_point}{after.text()}"
    replies = [
      office.ed.post("/books", book_json("\u{feff}{text}")),
      office.send(office.ed, 1, [fix(1, 1, "あ", text)]),
    ]

    place = "line {before.lines.size + 1}, character {before.rest.size + 1}"
    for reply in replies {
      expect reply.status() == 400 and reply.text_at("error") == "unprintable"
      expect reply.text_at("message")
        .contains("U+{control.code().hex(4).upper_ascii()} at {place} ")
    }
  })
}

test "a printable book is taken as it is, with or without a byte order mark" (
  passage: Passage,
  has_byte_order_mark: Bool,
) with scenarios {
  scenarios.run(main.main, () => {
    text = "{passage.text()}。"
    expect open_office(if has_byte_order_mark { "\u{feff}{text}" } else { text }).text() == text
  })
}
