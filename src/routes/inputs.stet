// Inputs that several routes read.
import error
import ../characters { Character, Unprintable }

pub type Limit = Int where 1 <= it <= 200

// Splits the text that was sent in `field`, or fails with 400.
pub fn characters_in(field: Str, text: Str) -> List<Character> {
  sent = characters.split(text)
  characters.check_printable(sent) catch e {
    refusal = match e {
      :control_character => error.bad_request(
        "Line breaks are the only control or invisible characters allowed.",
        code: "unprintable",
      )
      :stray_mark =>
        error.bad_request("A combining mark has to follow its letter.", code: "unprintable")
      :too_long => error.bad_request("A character may have 1,000 code points.", code: "unprintable")
    }

    fail error.with_field(refusal, field)
  }

  sent
}
