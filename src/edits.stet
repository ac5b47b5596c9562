// Edits to a text, and how they move the characters that other corrections are about.
import ./characters { Character }

// A run of characters, which begins `start` characters into the text. It's never empty, so that
// even an insertion has something to stay attached to.
pub data Span { start: Int, end: Int } where 0 <= start < end

pub data Edit { span: Span, replacement: List<Character> }

pub spec fn Edit.outcome(self, text: [Character]) -> [Character] {
  require @span.end <= text.size

  text[..@span.start] + @replacement + text[@span.end..]
}

pub fn Edit.apply(self, take text: List<Character>) -> List<Character> {
  require @span.end <= text.size
  claim result == @outcome(old text)

  rest = text.split_off(@span.end)
  text.truncate(@span.start)
  text.extend(@replacement)
  text.append(rest)
  text
}

// Where these characters are once `accepted` has been made, or none if it replaces any of them.
pub fn Span.after(self, accepted: Edit) -> Span? {
  claim (result is none) == (max(@start, accepted.span.start) < min(@end, accepted.span.end))

  if @end <= accepted.span.start { return self }
  if @start < accepted.span.end { return none }
  growth = accepted.replacement.size - (accepted.span.end - accepted.span.start)
  Span { start: @start + growth, end: @end + growth }
}

// A moved span has the same characters. They're also the very same ones, and not others that look
// like them, since all the text on its far side from the edit is as it was.
pub proof fn stays_attached(text: [Character], span: Span, accepted: Edit) {
  require span.end <= text.size, accepted.span.end <= text.size
  claim if span.after(accepted) is some(moved) {
    edited = accepted.outcome(text)
    moved.end <= edited.size
      and edited[moved.start..moved.end] == text[span.start..span.end]
      and if span.start < accepted.span.start {
        edited[..moved.start] == text[..span.start]
      } else {
        edited[moved.end..] == text[span.end..]
      }
  }
}

// The order in which the editor accepts two corrections that don't conflict makes no difference.
pub proof fn order_is_irrelevant(text: [Character], a: Edit, b: Edit) {
  require a.span.end <= text.size, b.span.end <= text.size
  claim if a.span.after(b) is some(moved_a) and b.span.after(a) is some(moved_b) {
    Edit { ..a, span: moved_a }.outcome(b.outcome(text))
      == Edit { ..b, span: moved_b }.outcome(a.outcome(text))
  }
}
