// Inputs that several routes read.
import error
import server/http { Request, Response, SignedIn }
import ../characters { Character, Unprintable }
import ../state { database }

pub type Limit = Int where 1 <= it <= 200

// Splits the text that was sent in `field`, or fails with 400.
pub fn characters_in(field: Str, text: Str) -> List<Character> {
  sent = characters.split(text)
  characters.check_printable(sent) catch e { fail error.with_field(refusal_of(e), field) }
  sent
}

// Fails with `refusal`, unless this repeats a write that was saved while its text was still
// allowed. The store then sends that one's reply, and doesn't run the change.
pub fn refuse_unless_repeat(
  request: Request,
  caller: SignedIn<Text>,
  refusal: error.Error,
) -> Response {
  if refusal.code != "unprintable" { fail refusal }
  database.write(request, caller, (_, _) => fail refusal)
}

fn refusal_of(found: Unprintable) -> error.Error {
  digits = in_hex(found.code_point)
  rule: Literal = match found.fault {
    :control_character =>
      "The only control or invisible characters allowed are line and page breaks."
    :stray_combining_mark => "A combining mark has to follow its letter."
    :too_long => "A character may have 1,000 code points."
  }

  error.bad_request(
    "U+{digits} at line {found.line}, character {found.position} can't be printed. {rule}",
    code: "unprintable",
  )
}

const hex_digits: [Literal] = [
  "0", "1", "2", "3", "4", "5", "6", "7", "8", "9", "A", "B", "C", "D", "E", "F",
]

// In at least four digits. An error's message may hold literals but no other text, so it can't use
// `Int.hex`.
fn in_hex(code_point: Char) -> error.Sentence {
  var digits: error.Sentence = "", rest = Int(code_point), count = 0
  while rest > 0 or count < 4 {
    digits = "{hex_digits[rest % 16]}{digits}"
    rest /= 16
    count += 1
  }

  digits
}
