expect split("") == []
expect split("吾輩は\n猫\r\n") == ["吾", "輩", "は", "\n", "猫", "\r\n"]

test "a variation selector or a voicing mark shares its letter's cell" {
  expect split("葛\u{e0100}か\u{3099}ｶﾞ𠮷") == ["葛\u{e0100}", "か\u{3099}", "ｶﾞ", "𠮷"]
}

test "a control character is refused" {
  text = each("あ\tい", "あ\rい", "\u{0}", "\u{85}")
  expect check_printable(split(text)) fails Unprintable { fault: :control_character, .. }
}

test "a combining mark with no letter before it is refused" {
  text = each("\u{3099}あ", "あ\n\u{e0100}", "あ\u{c}\u{3099}", "ﾞ")
  expect check_printable(split(text)) fails Unprintable { fault: :stray_combining_mark, .. }
}

test "splitting loses nothing" (text: Text) { expect split(text).join("") == text }
