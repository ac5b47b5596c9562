fn span_of(start: Int, end: Int) -> Span { Span { start, end } }

fn replacing(start: Int, end: Int, replacement: Str) -> Edit {
  Edit { span: span_of(start, end), replacement: characters.split(replacement) }
}

test "an edit replaces, deletes or inserts" {
  text = characters.split("吾輩は犬だ")
  expect replacing(3, 5, "猫である").apply(text).join("") == "吾輩は猫である"
  expect replacing(0, 3, "").apply(text).join("") == "犬だ"
  expect replacing(4, 5, "だ。").apply(text).join("") == "吾輩は犬だ。"
}

test "a span that only touches an edit stays attached" {
  accepted = replacing(2, 4, "ん")
  expect span_of(1, 2).after(accepted) == span_of(1, 2)
  expect span_of(4, 6).after(accepted) == span_of(3, 5)
}

test "a span that shares a character with an edit conflicts" {
  span = each(span_of(1, 3), span_of(3, 4), span_of(1, 5), span_of(2, 4))
  expect span.after(replacing(2, 4, "うえん")) is none
}
